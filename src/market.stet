// What's for sale each morning, and at what price.
import random
import ./pantry { Ingredient }
import ./pot { Amount, gram, kilogram }

pub type Price = Int where 1 <= it <= 100  // in pence
pub type LotSize = Int where 1 <= it <= kilogram

// Things are sold in whole lots.
pub data Lot { amount: LotSize, usual_price: u8 } where 2 <= usual_price <= 50

pub table lot(ingredient: Ingredient) -> Lot? {
  :turnips   => Lot { amount: kilogram, usual_price: 2 }
  :cabbage   => Lot { amount: kilogram, usual_price: 5 }
  :potatoes  => Lot { amount: kilogram, usual_price: 6 }
  :carrots   => Lot { amount: kilogram, usual_price: 8 }
  :onions    => Lot { amount: kilogram, usual_price: 8 }
  :apples    => Lot { amount: kilogram, usual_price: 10 }
  :mushrooms => Lot { amount: 500 * gram, usual_price: 14 }
  :barley    => Lot { amount: 500 * gram, usual_price: 6 }
  :beans     => Lot { amount: kilogram, usual_price: 8 }
  :bones     => Lot { amount: kilogram, usual_price: 10 }
  :eel       => Lot { amount: 500 * gram, usual_price: 12 }
  :bacon     => Lot { amount: 500 * gram, usual_price: 22 }
  :mutton    => Lot { amount: kilogram, usual_price: 30 }
  :thyme     => Lot { amount: 100 * gram, usual_price: 12 }
  :pepper    => Lot { amount: 50 * gram, usual_price: 18 }
  :salt      => Lot { amount: 50 * gram, usual_price: 2 }
  :stock     => none
}

pub type Supply = glut | usual | scarce

pub data Offer { ingredient: Ingredient, amount: LotSize, price: Price, supply: Supply }

fn price_at(lot: Lot, supply: Supply, percent: Int) -> Price {
  match supply {
    :glut => lot.usual_price / 2
    :usual => (Int(lot.usual_price) * percent + 50) / 100
    :scarce => Int(lot.usual_price) * 2
  }
}

// Half an odd price is rounded down, and a drift of up to a fifth is rounded to the nearest penny.
spec fn is_fairly_priced(offer: Offer) -> Bool {
  usual = lot(offer.ingredient) else return false
  offer.amount == usual.amount and match offer.supply {
    :glut => offer.price == usual.usual_price / 2
    :usual => 8 * usual.usual_price - 5 < 10 * offer.price <= 12 * usual.usual_price + 5
    :scarce => offer.price == 2 * usual.usual_price
  }
}

// Each day one thing is half its usual price, one is double, and the rest drift a little.
pub fn offers(seed: u64, day: Size) -> List<Offer> {
  claim every offer in result { is_fairly_priced(offer) }
  claim every ware: Ingredient {
    ware == :stock or result.any(offer => offer.ingredient == ware)
  }

  claim result.count(offer => offer.supply == :glut) == 1
  claim result.count(offer => offer.supply == :scarce) == 1

  var rng = random.stream(seed, 2 * day)  // The road has the odd streams.
  var wares = Ingredient.all.filter_map(ingredient => (ingredient, try lot(ingredient)))
  prove every each: Ingredient { each == :stock or wares.any(ware => ware.0 == each) }
  prove wares.size >= 2
  rng.shuffle(edit wares)

  // Every inn's story begins with cheap turnips.
  if day == 1 { wares.sort_by(ware => ware.0 != :turnips) }

  prove every each: Ingredient { each == :stock or wares.any(ware => ware.0 == each) }
  prove every ware in wares { lot(ware.0) == ware.1 }
  var offered = List<Offer>()
  for at, (ingredient, lot) in wares {
    invariant every offer in offered { is_fairly_priced(offer) }
    invariant offered.size == at and every i in 0..at { offered[i].ingredient == wares[i].0 }
    invariant offered.count(offer => offer.supply == :glut) == min(at, 1)
    invariant offered.count(offer => offer.supply == :scarce) == if at > 1 { 1 } else { 0 }

    supply: Supply = if at == 0 { :glut } else if at == 1 { :scarce } else { :usual }
    price = price_at(lot, supply, rng.between(80, 120))
    offered.push(Offer { ingredient, amount: lot.amount, price, supply })
  }

  prove every each: Ingredient {
    each == :stock or offered.any(offer => offer.ingredient == each)
  }

  offered.sorted_by(offer => Int(offer.ingredient))
}

pub fn offer(seed: u64, day: Size, ingredient: Ingredient) -> Offer? {
  // What's charged is an offer from the board, and everything on the board can be asked for.
  claim if result is some(found) {
    found.ingredient == ingredient and offers(seed, day).has(found)
  }

  claim if result is none {
    every posted in offers(seed, day) { posted.ingredient != ingredient }
  }

  offers(seed, day).first_where(offer => offer.ingredient == ingredient)
}

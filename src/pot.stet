// The one pot. Only this module can change what's in it.
import json { Json }
import ./pantry { Ingredient, Stage }

// Amounts are whole milligrams, and a liter of anything weighs a kilogram.
pub const gram = 1000
pub const kilogram = 1_000_000
pub const liter = kilogram
pub const capacity = 40 * liter

// The bottom of the pot, which neither the ladle nor the fire can take.
pub const dregs = 4 * liter

pub const bowl_size = 400 * gram

// The claims below use these names, and README.md promises these sizes.
claim bowl_size == 400_000 and dregs == 4_000_000 and capacity == 40_000_000

pub type Amount = Int where 0 <= it <= capacity

// `pace` is how many hours over embers one hour is worth, and `steam` is the water lost in an hour.
pub table Heat | pace: Size | steam: Amount {
  embers       | 1          | 25 * gram
  simmer       | 2          | 150 * gram
  boil         | 4          | 500 * gram
}

// What's left of one purchase. Gran's went in on day 0.
pub data Batch {
  ingredient: Ingredient,
  day: Size,
  amount: Amount,
  cooked: Size = 0,    // in hours over embers
  scorched: Size = 0,  // in hours
}

pub fn Batch.stage(self) -> Stage { @ingredient.stage_after(@cooked) }

fn Batch.after_hour(self, heat: Heat) -> Batch {
  Batch { ..self, cooked: min(@cooked + heat.pace, @ingredient.dissolved_at) }
}

// The contents of the pot or of a bowl, oldest first.
pub data Stew { water: Amount, batches: List<Batch> }

pub fn Stew.weight(self) -> Int { @water + @batches.sum(batch => batch.amount) }

pub spec fn weight_of(stew: Stew) -> Int { stew.water + stew.batches.sum(batch => batch.amount) }

pub spec fn amount_of(batches: [Batch], ingredient: Ingredient) -> Int {
  batches.sum(batch => if batch.ingredient == ingredient { batch.amount } else { 0 })
}

pub type Pot { pub readonly stew: Stew }
  // The pot never empties, and never overflows.
  claim dregs <= @stew.water + @stew.batches.sum(batch => batch.amount) <= capacity

  // Nothing can be picked back out.
  claim every method except [ladle] {
    every ingredient: Ingredient {
      amount_of(@stew.batches, ingredient) >= amount_of((old self).stew.batches, ingredient)
    }
  }

pub Pot is Json

// The pot as Gran left it.
pub fn Pot.inherited() -> Pot {
  batches: List<Batch> = [
    Batch { ingredient: :stock, day: 0, amount: 4 * kilogram, cooked: 2 },
    Batch { ingredient: :salt, day: 0, amount: 120 * gram, cooked: 2 },
    Batch { ingredient: :onions, day: 0, amount: 1200 * gram, cooked: 90 },
    Batch { ingredient: :barley, day: 0, amount: 700 * gram, cooked: 120 },
    Batch { ingredient: :carrots, day: 0, amount: 1100 * gram, cooked: 80 },
    Batch { ingredient: :mutton, day: 0, amount: 900 * gram, cooked: 80 },
  ]
  Pot { stew: Stew { water: 19 * liter, batches } }
}

pub fn Pot.room(self) -> Amount {
  // The claims on what won't fit rely on this.
  claim weight_of(@stew) + result == capacity

  capacity - @stew.weight()
}

pub fn Pot.add(edit self, ingredient: Ingredient, amount: Amount, day: Size) {
  require amount <= @room()

  // It goes in raw, and disturbs nothing else.
  claim @stew.batches == old @stew.batches + [Batch { ingredient, day, amount, cooked: 0 }]
  claim @stew.water == old @stew.water

  @stew.batches.push(Batch { ingredient, day, amount })
}

pub fn Pot.pour(edit self, water: Amount) {
  require water <= @room()

  claim @stew.water == old @stew.water + water
  claim @stew.batches == old @stew.batches

  @stew.water += water
}

// Whether `now` is some of `was`, after these hours at this heat. No stage or burn is ever undone.
pub spec fn has_cooked(was: Batch, now: Batch, heat: Heat, hours: Int) -> Bool {
  now.ingredient == was.ingredient
    and now.day == was.day
    and Int(now.stage()) >= Int(was.stage())
    and (now.stage() == :dissolved or now.cooked == was.cooked + hours * heat.pace)
    and now.cooked <= was.cooked + hours * heat.pace
    and now.scorched >= was.scorched
}

// Whether `lost` is the steam of these hours. It's less only if what's `left` has no more to give.
pub spec fn is_steam(lost: Int, left: Stew, heat: Heat, hours: Int) -> Bool {
  0 <= lost <= hours * heat.steam
    and (lost == hours * heat.steam or left.water == 0 or weight_of(left) == dregs)
}

// Whether `now` is all of `was` but its steam, after these hours at this heat, of which it spent
// `burning` stuck to the bottom.
pub spec fn has_stewed(was: Stew, now: Stew, heat: Heat, hours: Int, burning: Int) -> Bool {
  is_steam(was.water - now.water, now, heat, hours)
    and now.batches.size == was.batches.size
    and every at, batch in was.batches {
      has_cooked(batch, now.batches[at], heat, hours)
        and now.batches[at].amount == batch.amount
        and now.batches[at].scorched == batch.scorched + burning
    }
}

pub fn Pot.cook_for_an_hour(edit self, heat: Heat) {
  // Boiling removes only water, and nothing is ever uncooked.
  claim has_stewed(old @stew, @stew, heat, hours: 1, burning: 0)

  steam = min(heat.steam, min(@stew.water, @stew.weight() - dregs))
  @stew = Stew {
    water: @stew.water - steam,
    batches: @stew.batches.map(batch => batch.after_hour(heat)),
  }
}

// Marks everything that's in the pot now with an hour's burning, which it never loses.
pub fn Pot.scorch(edit self) {
  claim @stew.water == old @stew.water
  claim @stew.batches.size == (old @stew.batches).size
  claim every at, was in old @stew.batches {
    @stew.batches[at] == Batch { ..was, scorched: was.scorched + 1 }
  }

  @stew.batches = @stew.batches.map(batch => Batch { ..batch, scorched: batch.scorched + 1 })
}

// Whether `part` is a bowl's share of `amount`, in a pot of this weight, rounded up or down.
spec fn is_fair_share(part: Int, amount: Int, weight: Int) -> Bool {
  -weight < part * weight - amount * bowl_size < weight
}

// Whether `was` has been split into `served` and `left`, with nothing else about it changed.
spec fn is_split(was: Batch, served: Batch, left: Batch) -> Bool {
  served.amount + left.amount == was.amount
    and served == Batch { ..was, amount: served.amount }
    and left == Batch { ..was, amount: left.amount }
}

// Whether `bowl` is a full bowl, with its share of the water and of every batch of `stew`.
pub spec fn is_bowl_of(stew: Stew, bowl: Stew) -> Bool {
  opaque
  weight_of(bowl) == bowl_size
    and is_fair_share(bowl.water, stew.water, weight_of(stew))
    and bowl.batches.size == stew.batches.size
    and every at, batch in stew.batches {
      bowl.batches[at] == Batch { ..batch, amount: bowl.batches[at].amount }
        and is_fair_share(bowl.batches[at].amount, batch.amount, weight_of(stew))
    }
}

pub fn Pot.bowls_left(self) -> Size { (@stew.weight() - dregs) / bowl_size }

// The bowl has an entry for every batch in the pot, even where its share rounds to nothing.
pub fn Pot.ladle(edit self) -> Stew {
  require @bowls_left() > 0

  spec was = old @stew
  claim weight_of(result) == bowl_size
  claim result.batches.size == was.batches.size == @stew.batches.size

  // The bowl holds exactly what left the pot.
  claim result.water + @stew.water == was.water
  claim every at, batch in was.batches { is_split(batch, result.batches[at], @stew.batches[at]) }
  claim every ingredient: Ingredient {
    amount_of(result.batches, ingredient) + amount_of(@stew.batches, ingredient)
      == amount_of(was.batches, ingredient)
  }

  // It takes the same share of everything, to within a milligram.
  claim is_bowl_of(was, result)

  // What one share loses to rounding is carried to the next, so that the bowl is exactly full.
  weight = @stew.weight()
  var served = List<Batch>(), left = List<Batch>(), carry = 0
  for at, batch in @stew.batches {
    invariant 0 <= carry < weight and served.size == at and left.size == at
    invariant served.sum(b => b.amount) * weight + carry
      == bowl_size * @stew.batches[..at].sum(b => b.amount)
    invariant served.sum(b => b.amount) + left.sum(b => b.amount)
      == @stew.batches[..at].sum(b => b.amount)

    due = batch.amount * bowl_size + carry
    share = due / weight
    carry = due % weight
    served.push(Batch { ..batch, amount: share })
    left.push(Batch { ..batch, amount: batch.amount - share })
  }

  water = bowl_size - served.sum(batch => batch.amount)
  @stew = Stew { water: @stew.water - water, batches: left }
  Stew { water, batches: served }
}

pub spec fn unfinished(stew: Stew) -> Stew {
  Stew { ..stew, batches: stew.batches.filter(batch => batch.amount > 0) }
}

// Drops the entries of batches that have been served to the last milligram.
pub fn Pot.forget_finished(edit self) {
  claim @stew == unfinished(old @stew)
  claim every ingredient: Ingredient {
    amount_of(@stew.batches, ingredient) == amount_of(old @stew.batches, ingredient)
  }

  @stew.batches.retain(batch => batch.amount > 0)
}

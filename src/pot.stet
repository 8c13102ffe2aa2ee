// The one pot. Only this module can change what's in it.
import ./pantry { Ingredient, Stage }

// Amounts are whole milligrams, and a liter of anything weighs a kilogram.
pub const gram = 1000
pub const kilogram = 1_000_000
pub const liter = kilogram
pub const capacity = 40 * liter

// The bottom of the pot, which neither the ladle nor the fire can take.
pub const dregs = 4 * liter

pub type Amount = Int where 0 <= it <= capacity

// `pace` is how many hours over embers one hour is worth, and `steam` is the water lost in an hour.
pub table Heat | pace: Size | steam: Amount {
  embers       | 1          | 25 * gram
  simmer       | 2          | 150 * gram
  boil         | 4          | 500 * gram
}

// What's left of one thing that went in on one day. Gran's went in on day 0.
pub data Batch { ingredient: Ingredient, day: Size, amount: Amount, cooked: Size = 0 }

pub fn Batch.stage(self) -> Stage { @ingredient.stage_after(@cooked) }

fn Batch.after_hour(self, heat: Heat) -> Batch {
  Batch { ..self, cooked: min(@cooked + heat.pace, @ingredient.dissolved_at) }
}

// The contents of the pot or of a bowl, oldest first.
pub data Stew { water: Amount, batches: List<Batch> }

pub fn Stew.weight(self) -> Int { @water + @batches.sum(batch => batch.amount) }

pub spec fn weight_of(stew: Stew) -> Int { stew.water + stew.batches.sum(batch => batch.amount) }

pub type Pot { pub readonly stew: Stew }
  // The pot never empties, and never overflows.
  claim dregs <= @stew.water + @stew.batches.sum(batch => batch.amount) <= capacity

// The pot as Gran left it.
pub fn Pot.inherited() -> Pot {
  batches: List<Batch> = [
    Batch { ingredient: :stock, day: 0, amount: 4 * kilogram, cooked: 2 },
    Batch { ingredient: :salt, day: 0, amount: 120 * gram, cooked: 2 },
    Batch { ingredient: :onions, day: 0, amount: 1200 * gram, cooked: 90 },
    Batch { ingredient: :barley, day: 0, amount: 700 * gram, cooked: 120 },
    Batch { ingredient: :carrots, day: 0, amount: 1100 * gram, cooked: 80 },
    Batch { ingredient: :mutton, day: 0, amount: 900 * gram, cooked: 80 },
  ]
  Pot { stew: Stew { water: 19 * liter, batches } }
}

pub fn Pot.room(self) -> Amount { capacity - @stew.weight() }

pub fn Pot.add(edit self, ingredient: Ingredient, amount: Amount, day: Size) {
  require amount <= @room()

  // It goes in raw, and disturbs nothing else.
  claim @stew.batches == old @stew.batches + [Batch { ingredient, day, amount, cooked: 0 }]
  claim @stew.water == old @stew.water

  @stew.batches.push(Batch { ingredient, day, amount })
}

pub fn Pot.pour(edit self, water: Amount) {
  require water <= @room()

  claim @stew.water == old @stew.water + water
  claim @stew.batches == old @stew.batches

  @stew.water += water
}

// Whether `now` is all of `was`, after an hour at this heat.
spec fn has_cooked_an_hour(was: Batch, now: Batch, heat: Heat) -> Bool {
  now.ingredient == was.ingredient
    and now.day == was.day
    and now.amount == was.amount
    and Int(now.stage()) >= Int(was.stage())
    and (now.stage() == :dissolved or now.cooked == was.cooked + heat.pace)
    and now.cooked <= was.cooked + heat.pace
}

pub fn Pot.cook_for_an_hour(edit self, heat: Heat) {
  // Boiling removes only water, and nothing is ever uncooked.
  claim @stew.batches.size == (old @stew.batches).size
  claim every at, was in old @stew.batches { has_cooked_an_hour(was, @stew.batches[at], heat) }
  claim old @stew.water - heat.steam <= @stew.water <= old @stew.water
  claim @stew.water == old @stew.water - heat.steam or @stew.water == 0 or weight_of(@stew) == dregs

  steam = min(heat.steam, min(@stew.water, @stew.weight() - dregs))
  @stew = Stew {
    water: @stew.water - steam,
    batches: @stew.batches.map(batch => batch.after_hour(heat)),
  }
}

// How a stew tastes and how thick it is, worked out from its contents alone.
import ./pantry { Ingredient, Stage }
import ./pot { Batch, Stew }

pub type Flavor = savory | sweet | earthy | sour | herby | fiery | salty | bitter

// The levels that a stew would have if it were all this one thing. `body` is what thickens it.
pub data Character {
  savory: u16 = 0,
  sweet: u16 = 0,
  earthy: u16 = 0,
  sour: u16 = 0,
  herby: u16 = 0,
  fiery: u16 = 0,
  salty: u16 = 0,
  bitter: u16 = 0,
  body: u16 = 0,
}

pub fn Character.strength(self, flavor: Flavor) -> u16 {
  match flavor {
    :savory => @savory
    :sweet => @sweet
    :earthy => @earthy
    :sour => @sour
    :herby => @herby
    :fiery => @fiery
    :salty => @salty
    :bitter => @bitter
  }
}

pub table character(ingredient: Ingredient, stage: Stage) -> Character {
  :turnips   | :raw       => Character { earthy: 60, bitter: 60 }
  :turnips   | :tender    => Character { earthy: 150, sweet: 20, body: 40 }
  :turnips   | :dissolved => Character { earthy: 170, bitter: 90, body: 110 }
  :cabbage   | :raw       => Character { herby: 40 }
  :cabbage   | :tender    => Character { herby: 120, sweet: 30, body: 30 }
  :cabbage   | :dissolved => Character { sour: 130, bitter: 90, body: 40 }
  :potatoes  | :raw       => Character { bitter: 30 }
  :potatoes  | :tender    => Character { earthy: 30, body: 90 }
  :potatoes  | :dissolved => Character { earthy: 30, body: 280 }
  :carrots   | :raw       => Character { sweet: 40 }
  :carrots   | :tender    => Character { sweet: 200, body: 40 }
  :carrots   | :dissolved => Character { sweet: 160, earthy: 40, body: 90 }
  :onions    | :raw       => Character { fiery: 160 }
  :onions    | :tender    => Character { savory: 70, sweet: 60, fiery: 40, body: 20 }
  :onions    | :dissolved => Character { savory: 100, sweet: 100, body: 40 }
  :apples    | :raw       => Character { sour: 200 }
  :apples    | :tender    => Character { sour: 330, sweet: 60, body: 30 }
  :apples    | :dissolved => Character { sour: 110, sweet: 190, body: 70 }
  :mushrooms | :raw       => Character { earthy: 100 }
  :mushrooms | :tender    => Character { earthy: 420, savory: 220, body: 20 }
  :mushrooms | :dissolved => Character { earthy: 300, savory: 260, body: 30 }
  :barley    | :raw       => Character {}
  :barley    | :tender    => Character { sweet: 20, body: 380 }
  :barley    | :dissolved => Character { sweet: 30, body: 600 }
  :beans     | :raw       => Character { bitter: 100 }
  :beans     | :tender    => Character { earthy: 70, savory: 80, body: 150 }
  :beans     | :dissolved => Character { earthy: 70, savory: 80, body: 330 }
  :bones     | :raw       => Character { savory: 20 }
  :bones     | :tender    => Character { savory: 220, body: 30 }
  :bones     | :dissolved => Character { savory: 380, body: 130 }
  :eel       | :raw       => Character { sour: 60 }
  :eel       | :tender    => Character { savory: 380, salty: 60, body: 30 }
  :eel       | :dissolved => Character { savory: 140, sour: 120, salty: 60, bitter: 70, body: 60 }
  :bacon     | :raw       => Character { savory: 80, salty: 150 }
  :bacon     | :tender    => Character { savory: 560, salty: 380, body: 40 }
  :bacon     | :dissolved => Character { savory: 380, salty: 420, body: 60 }
  :mutton    | :raw       => Character { savory: 40 }
  :mutton    | :tender    => Character { savory: 400, body: 60 }
  :mutton    | :dissolved => Character { savory: 340, body: 130 }
  :thyme     | :raw       => Character { herby: 1500 }
  :thyme     | :tender    => Character { herby: 4500 }
  :thyme     | :dissolved => Character { herby: 700, bitter: 600 }
  :pepper    | :raw       => Character { fiery: 4000 }
  :pepper    | :tender    => Character { fiery: 8000 }
  :pepper    | :dissolved => Character { fiery: 3500, bitter: 700 }
  :salt      | _          => Character { salty: 3500 }
  :stock     | _          => Character { savory: 70, earthy: 15, herby: 15, body: 25 }
}

// Every step of cooking changes the taste or the thickness of whatever isn't just stirred in.
claim every ingredient: Ingredient {
  if ingredient is not :salt | :stock {
    character(ingredient, :raw) != character(ingredient, :tender)
      and character(ingredient, :tender) != character(ingredient, :dissolved)
  }
}

fn contribution(batch: Batch, flavor: Flavor) -> Int {
  batch.amount * character(batch.ingredient, batch.stage()).strength(flavor)
}

// Guests notice a flavor at 15, and find it strong at 30.
pub fn level(stew: Stew, flavor: Flavor) -> Int {
  stew.batches.sum(batch => contribution(batch, flavor)) / stew.weight()
}

// A batch of the ingredient that gives the most of this flavor, from the day that gives the most of
// that. One day's may be several batches.
pub fn main_source(stew: Stew, flavor: Flavor) -> Batch? {
  var by_ingredient = Map<Ingredient, Int>(), by_day = Map<(Ingredient, Size), Int>()
  for batch in stew.batches {
    by_ingredient.get_or_insert(batch.ingredient, 0) += contribution(batch, flavor)
    by_day.get_or_insert((batch.ingredient, batch.day), 0) += contribution(batch, flavor)
  }

  stew.batches
    .filter(batch => contribution(batch, flavor) > 0)
    .max_by(batch => (by_ingredient[batch.ingredient], by_day[(batch.ingredient, batch.day)]))
}

// How burnt the stew tastes, on the same scale as a flavor.
pub fn burnt(stew: Stew) -> Int {
  stew.batches.sum(batch => 4 * batch.amount * batch.scorched) / stew.weight()
}

pub type Thickness = watery | brothy | hearty | thick | stodgy

pub fn body(stew: Stew) -> Int {
  stew.batches.sum(batch => batch.amount * character(batch.ingredient, batch.stage()).body)
    / stew.weight()
}

pub fn thickness(stew: Stew) -> Thickness {
  match body(stew) {
    0..=11 => :watery
    12..=24 => :brothy
    25..=39 => :hearty
    40..=59 => :thick
    else => :stodgy
  }
}

// The weight that's at this stage, of the `only` ingredient or else of them all.
pub fn amount_at(stew: Stew, stage: Stage, only: Ingredient? = none) -> Int {
  stew.batches.sum(batch => {
    is_counted = (only is none or only == batch.ingredient) and batch.stage() == stage
    if is_counted { batch.amount } else { 0 }
  })
}

// The same in percent of the stew's weight, rounded down.
pub fn percent_at(stew: Stew, stage: Stage, only: Ingredient? = none) -> Int {
  100 * amount_at(stew, stage, only) / stew.weight()
}

// Everything that can be in the pot, and how fast it cooks.

// The two times are in hours over embers. A hotter fire gets there sooner.
pub table Ingredient | label: Str     | tender_at: Size | dissolved_at: Size {
  turnips            | "turnips"      | 8               | 150
  cabbage            | "cabbage"      | 4               | 60
  potatoes           | "potatoes"     | 7               | 70
  carrots            | "carrots"      | 8               | 130
  onions             | "onions"       | 6               | 90
  apples             | "apples"       | 3               | 50
  mushrooms          | "mushrooms"    | 4               | 110
  barley             | "barley"       | 14              | 170
  beans              | "beans"        | 30              | 220
  bones              | "bones"        | 36              | 260
  eel                | "eel"          | 3               | 38
  bacon              | "bacon"        | 9               | 160
  mutton             | "mutton"       | 22              | 200
  thyme              | "thyme"        | 2               | 75
  pepper             | "pepper"       | 2               | 120
  salt               | "salt"         | 1               | 2
  stock              | "Gran's stock" | 1               | 2
}

// Everything goes in raw, and is tender before it dissolves.
claim every ingredient: Ingredient { 0 < ingredient.tender_at < ingredient.dissolved_at }

pub type Stage = raw | tender | dissolved

pub fn Ingredient.stage_after(self, cooked: Size) -> Stage {
  claim (result == :raw) == (cooked < @tender_at)
  claim (result == :dissolved) == (cooked >= @dissolved_at)

  if cooked < @tender_at { :raw } else if cooked < @dissolved_at { :tender } else { :dissolved }
}

expect Ingredient.turnips.stage_after(7) == :raw
expect Ingredient.turnips.stage_after(8) == :tender
expect Ingredient.turnips.stage_after(149) == :tender
expect Ingredient.turnips.stage_after(150) == :dissolved

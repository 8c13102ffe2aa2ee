fn Pot.cook_for(edit self, hours: Int, heat: Heat) {
  for _ in 0..hours { @cook_for_an_hour(heat) }
}

fn Pot.newest_stages(self, count: Size) -> List<Stage> {
  @stew.batches.last_items(count).map(batch => batch.stage())
}

test "each ingredient cooks at its own pace" {
  var pot = Pot.inherited()
  for ingredient in [Ingredient.eel, :turnips, :bones] { pot.add(ingredient, kilogram, 1) }
  expect pot.newest_stages(3) == [:raw, :raw, :raw]
  pot.cook_for(2, :simmer)
  expect pot.newest_stages(3) == [:tender, :raw, :raw]
  pot.cook_for(2, :simmer)
  expect pot.newest_stages(3) == [:tender, :tender, :raw]
  pot.cook_for(15, :simmer)
  expect pot.newest_stages(3) == [:dissolved, :tender, :tender]
}

test "a hotter fire cooks sooner and loses more water" {
  (heat, hours, lost) = each((Heat.embers, 8, 200), (Heat.simmer, 4, 600), (Heat.boil, 2, 1000))
  var pot = Pot.inherited()
  pot.add(:turnips, kilogram, 1)
  pot.cook_for(hours - 1, heat)
  expect pot.newest_stages(1) == [:raw]
  pot.cook_for(1, heat)
  expect pot.newest_stages(1) == [:tender]
  expect pot.stew.water == 19 * liter - lost * gram
}

test "a pot that boils dry keeps everything but its water" {
  var pot = Pot.inherited()
  pot.cook_for(100, :boil)
  expect pot.stew.water == 0
  expect pot.stew.batches.map(batch => batch.amount)
    == Pot.inherited().stew.batches.map(batch => batch.amount)
}

test "the fire leaves the bottom of the pot" {
  var pot = Pot { stew: Stew { water: 5 * liter, batches: [] } }
  pot.cook_for(100, :boil)
  expect pot.stew.water == dregs
}

test "the pot fills to the brim" {
  var pot = Pot.inherited()
  pot.pour(pot.room())
  expect pot.stew.weight() == 40 * liter
}

// For `inn_with`, since no other module can make a pot.
pub fn holding(stew: Stew) -> Pot { Pot { stew } }

fn Pot.cook_for(edit self, hours: Int, heat: Heat) {
  for _ in 0..hours { @cook_for_an_hour(heat) }
}

fn Pot.newest_stages(self, count: Size) -> List<Stage> {
  @stew.batches.last_items(count).map(batch => batch.stage())
}

test "each ingredient cooks at its own pace" {
  var pot = Pot.inherited()
  for ingredient in [Ingredient.eel, :turnips, :bones] { pot.add(ingredient, kilogram, 1) }
  expect pot.newest_stages(3) == [:raw, :raw, :raw]
  pot.cook_for(2, :simmer)
  expect pot.newest_stages(3) == [:tender, :raw, :raw]
  pot.cook_for(2, :simmer)
  expect pot.newest_stages(3) == [:tender, :tender, :raw]
  pot.cook_for(15, :simmer)
  expect pot.newest_stages(3) == [:dissolved, :tender, :tender]
}

test "a hotter fire cooks sooner and loses more water" {
  (heat, hours, lost) = each((Heat.embers, 8, 200), (Heat.simmer, 4, 600), (Heat.boil, 2, 1000))
  var pot = Pot.inherited()
  pot.add(:turnips, kilogram, 1)
  pot.cook_for(hours - 1, heat)
  expect pot.newest_stages(1) == [:raw]
  pot.cook_for(1, heat)
  expect pot.newest_stages(1) == [:tender]
  expect pot.stew.water == 19 * liter - lost * gram
}

test "a pot that boils dry keeps everything but its water" {
  var pot = Pot.inherited()
  pot.cook_for(100, :boil)
  expect pot.stew.water == 0
  expect pot.stew.batches.map(batch => batch.amount)
    == Pot.inherited().stew.batches.map(batch => batch.amount)
}

test "the fire leaves the bottom of the pot" {
  var pot = Pot { stew: Stew { water: 5 * liter, batches: [] } }
  pot.cook_for(100, :boil)
  expect pot.stew.water == dregs
}

test "the pot fills to the brim" {
  var pot = Pot.inherited()
  pot.pour(pot.room())
  expect pot.stew.weight() == 40 * liter
}

test "a bowl from a full pot takes a hundredth of everything" {
  var pot = Pot.inherited()
  pot.add(:turnips, 3 * kilogram, 1)
  pot.pour(pot.room())
  bowl = pot.ladle()
  expect bowl.batches.map(batch => batch.amount)
    == [40_000, 1200, 12_000, 7000, 11_000, 9000, 30_000]
  expect bowl.water == 289_800
  expect pot.stew.weight() == 39_600 * gram
}

test "the ladle stops at the bottom of the pot" {
  var pot = Pot.inherited()
  while pot.bowls_left() > 0 { expect pot.ladle().weight() == bowl_size }
  expect dregs <= pot.stew.weight() < dregs + bowl_size
}

test "a batch is forgotten only once all of it has been served" {
  var pot = Pot.inherited()
  pot.add(:pepper, 1, 1)
  pot.forget_finished()
  expect pot.stew.batches.size == 7

  while pot.stew.batches[6].amount > 0 {
    pot.pour(pot.room())
    _ = pot.ladle()
  }

  pot.forget_finished()
  expect pot.stew.batches.size == 6
}

// The oldest batch's share is always rounded down.
test "a trace of Gran's stock outlasts any number of bowls" {
  var pot = Pot.inherited()
  for _ in 0..5000 {
    pot.pour(pot.room())
    _ = pot.ladle()
  }

  expect 0 < pot.stew.batches[0].amount < 100
}

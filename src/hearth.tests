import ./pot { Batch, kilogram, liter }

fn pass_hours(edit stewing: Pot, hours: Int, heat: Heat) {
  for _ in 0..hours { _ = pass_an_hour(edit stewing, heat) }
}

fn with_barley(kilograms: Int) -> Pot {
  var stewing = Pot.inherited()
  stewing.add(:barley, kilograms * kilogram, 1)
  pass_hours(edit stewing, 14, :embers)
  stewing
}

test "the thicker the stew, the less heat it can take" {
  expect [0, 2, 6].map(barley => taste.thickness(with_barley(barley).stew))
    == [:brothy, :thick, :stodgy]
  expect Heat.all.map(heat => catches(with_barley(0).stew, heat)) == [false, false, false]
  expect Heat.all.map(heat => catches(with_barley(2).stew, heat)) == [false, false, true]
  expect Heat.all.map(heat => catches(with_barley(6).stew, heat)) == [false, true, true]
}

test "a burnt taste stays, and can only be thinned" {
  var stewing = with_barley(2)
  expect taste.burnt(stewing.stew) == 0
  pass_hours(edit stewing, 10, :boil)
  expect taste.burnt(stewing.stew) == 16
  pass_hours(edit stewing, 48, :embers)
  expect taste.burnt(stewing.stew) == 17
  stewing.pour(15 * liter)
  expect taste.burnt(stewing.stew) == 10
}

test "a dry stew burns on any fire but embers, however thin it is" {
  dry = Stew { water: 0, batches: [Batch { ingredient: :stock, day: 0, amount: 5 * kilogram }] }
  expect taste.thickness(dry) == :hearty
  expect Heat.all.map(heat => catches(dry, heat)) == [false, true, true]
  expect Heat.all.map(heat => catches(Stew { ..dry, water: 1 }, heat)) == [false, false, false]
}

test "a burn marks what was in the pot then, and nothing that goes in later" {
  var stewing = with_barley(2)
  pass_hours(edit stewing, 3, :boil)
  stewing.add(:carrots, kilogram, 2)
  pass_the_night(edit stewing)
  expect stewing.stew.batches.map(batch => batch.scorched) == [3, 3, 3, 3, 3, 3, 3, 0]
}

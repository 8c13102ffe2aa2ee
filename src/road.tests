import ./pot { Pot }

test "those announced a day ahead do come" (seed: u64, day: Size, renown: Renown) {
  coming = travelers(seed, day, renown)
  expect sure_to_come(seed, day).all(guest => coming.has(guest))
  expect Set.of(coming).size == coming.size
}

test "a better name draws more parties" {
  expect [0, 19, 20, 60, 100].map(renown => travelers(7, 1, renown).size) == [3, 3, 4, 6, 8]
}

test "a decent bowl builds a name, and an empty one costs it" {
  var stewing = Pot.inherited()
  fed = service.run(edit stewing, :simmer, [:pip])
  expect renown_after(20, fed) > 20
  expect renown_after(20, Service { turned_away: [:pip] }) == 18
}

test "all but Gran's stock is on sale, with one glut and one shortage" (seed: u64, day: Size) {
  offered = offers(seed, day)
  expect offered.map(each => each.ingredient) == Ingredient.all.filter(each => each != :stock)
  expect offered.count(each => each.supply == :glut) == 1
  expect offered.count(each => each.supply == :scarce) == 1
}

test "turnips are a penny on the first day" (seed: u64) {
  expect offer(seed, 1, :turnips)?.price == 1
}

test "prices move from day to day" { expect offers(7, 2) != offers(7, 3) }

test "the price that's charged is the one on the board" (seed: u64, day: Size) {
  for posted in offers(seed, day) { expect offer(seed, day, posted.ingredient) == posted }
}

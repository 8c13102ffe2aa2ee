test "all but Gran's stock is on sale, with one glut and one shortage" (seed: u64, day: Size) {
  offered = offers(seed, day)
  expect offered.map(each => each.ingredient) == Ingredient.all.filter(each => each != :stock)
  expect offered.count(each => each.supply == :glut) == 1
  expect offered.count(each => each.supply == :scarce) == 1
}

test "turnips are a penny on the first day" (seed: u64) {
  expect offer(seed, 1, :turnips)?.price == 1
}

test "the price that's charged is the one on the board" (seed: u64, day: Size) {
  for posted in offers(seed, day) { expect offer(seed, day, posted.ingredient) == posted }
}

// A saved game holds only its seed, so a change here would change the prices in a game in progress.
test "a seed's prices last" {
  expect [2, 3, 4, 14].map(day => offers(7, day).map(each => "{each.price}").join(" ")) == [
    "2 5 6 9 16 9 12 3 8 12 13 26 27 14 18 2",
    "4 4 5 8 9 10 13 6 4 9 10 22 30 11 17 2",
    "2 6 5 4 6 10 11 6 7 20 13 26 27 11 21 2",
    "2 2 6 8 7 9 14 5 7 10 13 20 34 14 36 2",
  ]
}

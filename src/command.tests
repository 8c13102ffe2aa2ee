test "a purchase can be worded several ways" {
  line = each("buy 2 turnips", "buy turnips 2", "  BUY 2  Turnip ", "add 2 tur")
  expect parse(line) == :buy(:turnips, 2)
}

test "three letters tell every ingredient apart" {
  ingredient = each(Ingredient.all)
  expect parse("buy {ingredient.name[..3]}") == :buy(ingredient, 1)
}

expect parse("water 5") == :water(5)
expect parse("heat boil") == :heat(:boil)
expect parse(" \t") is none

test "a line that isn't quite clear is refused, since nothing can be undone" {
  expect parse(each("buy", "buy 3", "buy 0 salt", "buy -1 salt", "buy 1.5 salt")) fails :bad_buy
  expect parse(each("buy 2 kg barley", "buy 99999999999999999999 salt")) fails :bad_buy
  expect parse(each("buy ba", "buy 2 gravel")) fails :unknown_ingredient
  expect parse(each("water", "water 0", "water -3", "water 2 3")) fails :bad_water
  expect parse(each("heat", "heat 11")) fails :bad_heat
  expect parse("open sesame") fails :unknown_command
}

expect parse("pick out the turnips") fails :picking_out

test "any amount of anything is read as it was typed" (ingredient: Ingredient, count: Count) {
  expect parse("buy {count} {ingredient.name}") == :buy(ingredient, count)
  expect parse("buy {ingredient.name} {count}") == :buy(ingredient, count)
  expect parse("water {count}") == :water(count)
}

test "each word is read as its own command" {
  expect Heat.all.all(heat => parse("heat {heat.name}") == :heat(heat))
  expect [
    "open", "taste", "almanac", "guests", "market", "pot", "help", "?", "quit", "exit",
  ].filter_map(word => parse(word))
    == [:open, :taste, :almanac, :guests, :market, :pot, :help, :help, :quit, :quit]
}

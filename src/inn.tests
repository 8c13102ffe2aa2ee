import ./pot { kilogram }

test "a purchase is paid for, and goes into the pot raw" {
  var inn = Inn.new(7)
  inn.buy(:turnips, 3)
  expect inn.purse == 37
  expect inn.pot.stew.batches.last() == Batch { ingredient: :turnips, day: 1, amount: 3 * kilogram }
}

test "what can't be had is refused, and changes nothing" {
  var inn = Inn.new(7)
  expect inn.buy(:stock, 1) fails :not_for_sale
  expect inn.buy(:mutton, 3) fails :too_dear(_)
  expect inn.buy(:turnips, each(13, Int.max_value())) fails :no_room
  expect inn.add_water(each(13, Int.max_value())) fails :no_room
  expect inn == Inn.new(7)
}

test "water is free" {
  var inn = Inn.new(7)
  inn.add_water(12)
  expect (inn.purse, inn.pot.stew.water) == (40, 31 * liter)
}

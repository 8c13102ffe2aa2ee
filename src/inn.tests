import ./pot { kilogram }
import ./taste

test "a purchase is paid for, and goes into the pot raw" {
  var inn = Inn.new(7)
  inn.buy(:turnips, 3)
  expect inn.purse == 37
  expect inn.pot.stew.batches.last() == Batch { ingredient: :turnips, day: 1, amount: 3 * kilogram }
}

test "what can't be had is refused, and changes nothing" {
  var inn = Inn.new(7)
  expect inn.buy(:stock, 1) fails :not_for_sale
  expect inn.buy(:mutton, 3) fails :too_dear(_)
  expect inn.buy(:turnips, each(13, Int.max_value())) fails :no_room
  expect inn.add_water(each(13, Int.max_value())) fails :no_room
  expect inn == Inn.new(7)
}

test "water is free" {
  var inn = Inn.new(7)
  inn.add_water(12)
  expect (inn.purse, inn.pot.stew.water) == (40, 31 * liter)
}

test "a day ends with the takings in the purse, less the firewood" {
  var inn = Inn.new(7)
  evening = inn.open()
  expect (evening.day, inn.day, evening.firewood) == (1, 2, 5)
  expect evening.service.visits.map(visit => visit.guest) == Inn.new(7).expected()
  expect inn.purse == 35 + evening.service.takings()
}

test "a penniless inn with a ruined stew can still open, and earns" (seed: u64) {
  var inn = Inn.new(seed)
  inn.buy(:salt, 10)
  inn = Inn { ..inn, purse: 0, renown: 0 }
  expect inn.open() fails :too_dear(5)
  inn.set_heat(:embers)
  _ = inn.open()
  expect inn.purse >= 6
}

fn Inn.fill_with_water(edit self) {
  if @pot.room() >= liter { @add_water(@pot.room() / liter) }
}

test "today's cheap turnips are still shaping the flavor next week" (seed: u64) {
  var with_turnips = Inn.new(seed), without = Inn.new(seed)
  with_turnips.buy(:turnips, 6)
  for _ in 0..7 {
    with_turnips.fill_with_water()
    without.fill_with_water()
    _ = with_turnips.open()
    _ = without.open()
  }

  stew = with_turnips.pot.stew
  expect taste.level(stew, :earthy) >= taste.level(without.pot.stew, :earthy) + 5
  expect taste.main_source(stew, :earthy) is some(Batch { ingredient: :turnips, day: 1, .. })
}

test "a day is sixteen hours at the chosen heat, and eight on embers" {
  (heat, by_closing, by_dawn) =
    each((Heat.embers, 16, 24), (Heat.simmer, 32, 40), (Heat.boil, 64, 72))
  var inn = Inn.new(7)
  inn.buy(:bones, 1)
  inn.set_heat(heat)
  expect inn.open().left.batches.last()?.cooked == by_closing
  expect inn.pot.stew.batches.last()?.cooked == by_dawn
}

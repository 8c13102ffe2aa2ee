import random
import ./careless
import ./guest_book { Delights }
import ./pot { gram, kilogram }
import ./taste

// Sets up an inn for a test in any module. It's the `base`, but for what's named. Each guest in
// `served` comes with their delights so far, and they and the `feasts` are added to the base's.
pub fn inn_with(
  base: Inn = Inn.new(7),
  day: Size? = none,
  purse: Size? = none,
  renown: Renown? = none,
  heat: Heat? = none,
  stew: Stew? = none,
  served: [(Guest, Delights)] = [],
  feasts: [Feast] = [],
) -> Inn {
  var made = Inn {
    ..base,
    day: day else base.day,
    purse: purse else base.purse,
    renown: renown else base.renown,
    heat: heat else base.heat,
    pot: pot.holding(stew else base.pot.stew),
    book: guest_book.with_entries(base.book, served),
  }

  for feast in feasts { made.diary.value.write(feast) }
  made
}

test "a purchase is paid for, and goes into the pot raw" {
  var inn = Inn.new(7)
  inn.buy(:turnips, 3)
  expect inn.purse == 37
  expect inn.pot.stew.batches.last() == Batch { ingredient: :turnips, day: 1, amount: 3 * kilogram }
}

test "what can't be had is refused, and changes nothing" {
  var inn = Inn.new(7)
  expect inn.buy(:stock, 1) fails :not_for_sale
  expect inn.buy(:mutton, 3) fails :too_dear(_)
  expect inn.buy(:turnips, each(13, Int.max_value())) fails :no_room
  expect inn.add_water(each(13, Int.max_value())) fails :no_room
  expect inn == Inn.new(7)
}

test "water is free" {
  var inn = Inn.new(7)
  inn.add_water(12)
  expect (inn.purse, inn.pot.stew.water) == (40, 31 * liter)
}

test "a day ends with the takings in the purse, less the firewood" {
  var inn = Inn.new(7)
  evening = inn.open()
  expect (evening.day, inn.day, evening.firewood) == (1, 2, 5)
  expect evening.service.visits.map(visit => visit.guest) == Inn.new(7).expected()
  expect inn.purse == 35 + evening.service.takings()
}

test "a penniless inn with a ruined stew can still open, and earns" (seed: u64) {
  var inn = Inn.new(seed)
  inn.buy(:salt, 10)
  inn = Inn { ..inn, purse: 0, renown: 0 }
  expect inn.open() fails :wood_too_dear(5)
  inn.set_heat(:embers)
  _ = inn.open()
  expect inn.purse >= 6
}

fn Inn.fill_with_water(edit self) {
  if @pot.room() >= liter { @add_water(@pot.room() / liter) }
}

test "today's cheap turnips are still shaping the flavor next week" (seed: u64) {
  var with_turnips = Inn.new(seed), without = Inn.new(seed)
  with_turnips.buy(:turnips, 6)
  for _ in 0..7 {
    with_turnips.fill_with_water()
    without.fill_with_water()
    _ = with_turnips.open()
    _ = without.open()
  }

  stew = with_turnips.pot.stew
  expect taste.level(stew, :earthy) >= taste.level(without.pot.stew, :earthy) + 5
  expect taste.main_source(stew, :earthy) is some(Batch { ingredient: :turnips, day: 1, .. })
}

test "a day is sixteen hours at the chosen heat, and eight on embers, open or shut" {
  (heat, by_closing, by_dawn) =
    each((Heat.embers, 16, 24), (Heat.simmer, 32, 40), (Heat.boil, 64, 72))
  var inn = Inn.new(7)
  inn.buy(:bones, 1)
  inn.set_heat(heat)
  evening = if each(false, true) { inn.shut() } else { inn.open() }
  expect evening.left.batches.last()?.cooked == by_closing
  expect inn.pot.stew.batches.last()?.cooked == by_dawn
}

// A day and a night as README.md and NOTES.md give them, written plainly. Returns the bowls that
// are served, and the hour at which the stew first burns.
fn plain_day(edit stewing: Pot, inn: Inn, is_shut: Bool) -> (List<Stew>, Int?) {
  travelers = road.travelers(inn.seed, inn.day, inn.renown)
  expected = Guest.all.filter(each => travelers.has(each) or careless.is_host(inn, each, inn.day))
  var bowls = List<Stew>(), burning = List<Int>()
  for hour in 6..30 {
    for guest in expected.filter(each => each.hour == hour and not is_shut) {
      for _ in 0..careless.bowls_for(inn, guest) {
        if stewing.stew.weight() >= 4400 * gram { bowls.push(stewing.ladle()) }
      }
    }

    heat: Heat = if hour < 22 { inn.heat } else { :embers }
    burns_from = if heat == :boil { 40 } else { 60 }
    if heat != :embers and (stewing.stew.water == 0 or taste.body(stewing.stew) >= burns_from) {
      stewing.scorch()
      burning.push(hour)
    }

    stewing.cook_for_an_hour(heat)
  }

  stewing.forget_finished()
  (bowls, burning.first())
}

// It's long, since a short game would miss whatever only goes wrong in an old inn.
test "a careless hundred days go as the plain version says" (seed: u64) {
  set_time_limit(120s)
  var inn = Inn.new(seed), rng = random.new(seed)
  (gives_feasts, shuts) = each((false, false), (true, false), (true, true))
  for _ in 0..100 {
    if gives_feasts { careless.plan_feasts(edit inn, edit rng) }
    careless.prepare(edit inn, edit rng)

    var plain = copy inn.pot
    is_shut = shuts and inn.host_on(inn.day) is none and rng.below(3) == 0
    (bowls, caught_at) = plain_day(edit plain, inn, is_shut)
    (day, renown) = (inn.day, inn.renown)
    evening = if is_shut { inn.shut() } else { inn.open() }
    expect evening.service.visits.flat_map(visit => visit.bowls) == bowls
    expect evening.service.caught_at == caught_at
    expect (evening.day, evening.renown_before) == (day, renown)
    expect inn.pot == plain
  }
}

// It's Wednesday, day 10. Everyone but Marl has been served, and Pip has left her keepsake.
fn well_known(seed: u64, purse: Size) -> Inn {
  served: List<(Guest, Delights)> =
    Guest.all.filter(each => each != :marl).map(each => (each, if each == :pip { 3 } else { 0 }))
  inn_with(Inn.new(seed), day: 10, purse: purse, served: served)
}

test "a feast is paid for at once, and today's weekday means next week's" {
  var inn = well_known(7, purse: 80)
  expect inn.invite(:hob, :wednesday) == Feast { host: :hob, day: 17, paid: 40 }
  expect inn.invite(:pip, :friday) == Feast { host: :pip, day: 12, paid: 40 }
  expect inn.purse == 0
}

test "an invitation gets the first refusal that applies, and changes nothing" {
  var inn = well_known(7, purse: 79)
  _ = inn.invite(:hob, :friday)
  before = copy inn
  expect inn.invite(:marl, each(Weekday.all)) fails :never_served(:marl)
  expect inn.invite(:hob, each(Weekday.all)) fails :already_booked(:hob)
  expect inn.invite(:fen, :thursday) fails :too_soon
  expect inn.invite(:fen, :friday) fails :day_taken(:friday)
  expect inn.invite(:fen, :monday) fails :too_dear(40)
  expect inn == before
}

test "tomorrow is too soon, even if it's taken, and today's feast leaves next week's day free" {
  var inn = well_known(7, purse: 200)
  _ = inn.invite(:hob, :friday)
  _ = inn.open()
  expect inn.invite(:fen, :friday) fails :too_soon
  _ = inn.open()
  expect inn.invite(:hob, :monday) fails :already_booked(:hob)
  expect inn.invite(:fen, :friday).day == 19
  expect inn.open().service.host == :hob
  expect inn.feasts().map(feast => feast.host) == [:fen]
}

test "a host comes once, in the guest book's order, and nobody else's day changes" (seed: u64) {
  host = each(Guest.all.filter(guest => guest != :marl))
  var feasting = well_known(seed, purse: 100), plain = well_known(seed, purse: 100)
  _ = feasting.invite(host, :friday)
  for _ in 0..2 { expect feasting.open().service == plain.open().service }

  usual = plain.expected()
  expect feasting.expected() == Guest.all.filter(guest => guest == host or usual.has(guest))
}

test "a feast can make an eighth party" {
  var inn = well_known(7, purse: 100)
  host = Guest.all.first_where(guest => guest != :marl and not road.travelers(7, 12, 96).has(guest))
  _ = inn.invite(host else panic("five stay at home"), :friday)
  inn = Inn { ..inn, day: 12, renown: 96 }
  expect inn.open().service.visits.size == 8
}

test "a feast can be canceled until the day before, and the others stand" {
  var inn = well_known(7, purse: 130)
  (hob, fen) = (inn.invite(:hob, :friday), inn.invite(:fen, :sunday))
  _ = inn.invite(:pip, :saturday)
  expect inn.cancel(:wren) fails :not_booked(:wren)
  _ = inn.open()

  purse = inn.purse
  expect inn.cancel(:hob) fails :set_out(:hob)
  expect inn.cancel(:pip) == 20
  expect inn.cancel(:pip) fails :not_booked(:pip)
  expect inn.purse == purse + 20 and inn.feasts() == [hob, fen]

  _ = inn.open()
  expect inn.cancel(:hob) fails :set_out(:hob)
}

test "shut days cost the wood and the steam, and leave renown and the guest book alone" {
  (heat, wood, grams) = each((Heat.embers, 0, 600), (Heat.simmer, 5, 2600), (Heat.boil, 12, 8200))
  var inn = well_known(7, purse: 2 * wood)
  inn.set_heat(heat)
  before = copy inn
  for _ in 0..2 { _ = inn.shut() }
  expect inn == Inn { ..before, day: 12, purse: 0, pot: inn.pot }
  expect inn.pot.stew.water == before.pot.stew.water - 2 * grams * gram
  expect inn.pot.stew.weight() == before.pot.stew.weight() - 2 * grams * gram
}

test "the doors can't be kept shut without the price of the wood" {
  var inn = well_known(7, purse: 4)
  expect inn.shut() fails :wood_too_dear(5)
  expect inn == well_known(7, purse: 4)
}

test "the doors can be shut until a feast and after it, but not on its day" {
  var inn = well_known(7, purse: 100)
  _ = inn.invite(:hob, :friday)
  later = inn.invite(:fen, :sunday)
  for _ in 0..2 { _ = inn.shut() }

  before = copy inn
  expect inn.shut() fails :feast_today(:hob)
  expect inn == before
  expect inn.open().service.host == :hob

  _ = inn.shut()
  expect inn.feasts() == [later]
}

test "a shut day cooks as long as an open one, and leads to the same prices and travelers" (
  seed: u64,
) {
  set_time_limit(120s)
  for before in careless.mornings(seed).filter(inn => inn.host_on(inn.day) is none) {
    var quiet = copy before, busy = copy before
    _ = quiet.shut()
    left = busy.open().left.batches
    expect quiet.pot.stew.batches.map(batch => batch.amount)
      == before.pot.stew.batches.map(batch => batch.amount)

    // Opening may finish a batch, which is then gone by morning.
    var cooked = List<Size>()
    for at, batch in quiet.pot.stew.batches {
      if left[at].amount > 0 { cooked.push(batch.cooked) }
    }

    expect cooked == busy.pot.stew.batches.map(batch => batch.cooked)
    expect quiet.expected() == Inn { ..busy, renown: before.renown }.expected()
    expect market.offers(quiet.seed, quiet.day) == market.offers(busy.seed, busy.day)
  }
}

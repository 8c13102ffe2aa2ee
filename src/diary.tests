// Whole games with many feasts, compared with a plain ledger. It follows the rules of feasts in
// README.md and NOTES.md, and writes their figures and replies out again, apart from the code.
import random
import ./careless
import ./game
import ./helpers { one_line, play_line }
import ./inn { Evening, Inn, inn_with }

const weekdays: List<Text> = [
  "Monday", "Tuesday", "Wednesday", "Thursday", "Friday", "Saturday", "Sunday",
]

// For each host, the day and what was paid.
data Ledger { booked: Map<Guest, (Int, Int)> = Map() }

// The reply that's due, and the change to the purse.
fn Ledger.invite(edit self, inn: Inn, host: Guest, weekday: Str) -> (Text, Int) {
  var day = inn.day + 1
  while weekdays[(day - 1) % 7] != weekday { day += 1 }
  cost = 30 + 10 * inn.book.entries.values().count(delights => delights == 3)

  if not inn.book.entries.has(host) { return ("You've never served {host.label}.", 0) }
  if @booked.has(host) { return ("{host.label} already has a feast booked.", 0) }
  if day == inn.day + 1 { return ("Nobody can get up a feast by tomorrow.", 0) }
  if @booked.values().any(each => each.0 == day) { return ("{weekday} is already taken.", 0) }
  if cost > inn.purse {
    return ("That comes to {cost}d, and you have {inn.purse}d.", 0)
  }

  @booked[host] = (day, cost)
  var reply = "{host.label} will feast here on {weekday}, day {day}, wanting {3 * host.bowls} "
    + "bowls. That's {cost}d, and you have {inn.purse - cost}d."
  if inn.book.entries[host] == 3 {
    reply += " {host.label} has already left a keepsake, and won't leave another."
  }

  wood = [0, 5, 12][Int(inn.heat)]
  if inn.purse - cost < wood {
    reply += " You can't pay {wood}d for today's wood. Lower the heat: embers are free."
  }

  (reply, -cost)
}

fn Ledger.cancel(edit self, inn: Inn, host: Guest) -> (Text, Int) {
  (day, paid) = @booked.get(host) else return ("{host.label} has no feast booked.", 0)
  if day - inn.day < 2 { return ("{host.label} has already set out.", 0) }
  _ = @booked.swap_remove(host)
  ("The feast is off. You get {paid / 2}d back, and have {inn.purse + paid / 2}d.", paid / 2)
}

fn expect_reply(edit inn: Inn, line: Str, due: (Text, Int)) {
  before = copy inn
  reply = play_line(edit inn, line)
  expect (one_line(reply), inn.purse - before.purse) == due
  expect due.1 != 0 or inn == before
}

// The host is heard three times and everyone else once, in the order that they came.
fn expect_day(before: Inn, host: Guest?, evening: Evening, after: Inn) {
  var renown: Int = before.renown, takings = 0
  for guest in Guest.all {
    visits = evening.service.visits.filter(visit => visit.guest == guest)
    times = visits.size + evening.service.turned_away.count(each => each == guest)
    expect times == 1 or (times == 0 and host != guest)

    opinion = if visits.first() is some(visit) { Int(visit.verdict()) } else { 0 }
    weight = if host == guest { 3 } else { times }
    for _ in 0..weight { renown = (9 * renown + 25 * opinion + 5) / 10 }
    takings += [1, 2, 3, 4, 6][opinion] * visits.sum(visit => visit.bowls.size)

    had = before.book.delights(guest)
    has = min(had + if opinion == 4 { weight } else { 0 }, 3)
    expect after.book.delights(guest) == has
    expect evening.keepsakes_from.has(guest) == (had < 3 and has == 3)
  }

  expect evening.service.host == host
  expect (after.renown, after.purse) == (renown, before.purse + takings - evening.firewood)
}

// The day passes unless it has a feast, and only the wood is paid for.
fn expect_shut(edit inn: Inn, host: Guest?) {
  if host is some(guest) {
    expect_reply(
      edit inn,
      "shut",
      ("You can't shut today: {guest.label} is coming for a feast.", 0),
    )
    return
  }

  before = copy inn
  wood = [0, 5, 12][Int(inn.heat)]
  reply = game.respond(edit inn, :shut)
  expect reply.contains("You spend {wood}d on wood, and have {before.purse - wood}d.")
  expect (inn.day, inn.purse, inn.renown) == (before.day + 1, before.purse - wood, before.renown)
  expect inn.book == before.book
}

test "every feast that's paid for is held once on its day, or canceled for half" (seed: u64) {
  set_time_limit(120s)
  var inn = careless.rich_inn(seed), ledger = Ledger {}, rng = random.new(seed)
  shuts = each(false, true)
  for _ in 0..60 {
    for _ in 0..3 {
      (guest, weekday) = (Guest.all[rng.below(12)], weekdays[rng.below(7)])
      if rng.below(3) == 0 {
        expect_reply(edit inn, "cancel {guest.name}", ledger.cancel(inn, guest))
      } else {
        expect_reply(edit inn, "invite {guest.name} {weekday}", ledger.invite(inn, guest, weekday))
      }
    }

    careless.prepare(edit inn, edit rng)
    before = copy inn
    host = Guest.all.first_where(guest => ledger.booked.get(guest)?.0 == inn.day)
    if shuts and rng.below(2) == 0 { expect_shut(edit inn, host) }
    if inn.day == before.day {
      evening = inn.open()
      expect_day(before, host, evening, inn)
    }

    ledger.booked.retain((guest, _) => host != guest)
    inn = json.decode_saved<Inn>(json.encode(inn))
    expect Map.of(inn.feasts(), feast => (feast.host, (Int(feast.day), Int(feast.paid))))
      == ledger.booked
  }
}

test "a feast is booked without a warning just when a delight at it would win a keepsake" {
  (host, delights) = (each(Guest.all), each(0..=3))
  var inn = inn_with(purse: 200, served: [(host, delights)])
  reply = game.respond(edit inn, :invite(host, :friday))
  expect careless.is_host(inn, host, day: 5)

  var book = copy inn.book
  wins = book.sign(host, :delighted, host)
  expect reply.contains("won't leave another") == not wins
}

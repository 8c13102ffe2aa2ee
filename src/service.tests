import ./pot { kilogram }

test "every party is fed, in order of arrival" {
  var stewing = Pot.inherited()
  service = run(edit stewing, :simmer, Guest.all.reversed(), host: none)
  expect service.visits.size == 12
  expect service.visits.map(visit => visit.guest.hour).is_sorted()
  expect service.visits.all(visit => visit.bowls.size == visit.guest.bowls)
  expect service.turned_away.is_empty() and service.caught_at is none
}

test "a guest gets the stew as it is when they arrive" {
  var stewing = Pot.inherited()
  stewing.add(:mutton, 2 * kilogram, 1)
  [noon, evening] =
    run(edit stewing, :simmer, [:hob, :gudrun], host: none).visits else panic("two came")
  expect verdict.is_undercooked(noon.bowls[0])
  expect not verdict.is_undercooked(evening.bowls[0])
}

test "when the pot runs low, one party goes short and the next goes without" {
  var stewing = Pot.inherited()
  while stewing.bowls_left() > 6 { _ = stewing.ladle() }
  service = run(edit stewing, :embers, [:hob, :brask, :fen], host: none)
  expect service.visits.map(visit => (visit.guest, visit.bowls.size)) == [(:hob, 3), (:brask, 2)]
  expect service.turned_away == [:fen]
  expect service.takings()
    == 3 * service.visits[0].verdict().pence + 2 * service.visits[1].verdict().pence
}

test "the hour at which the stew catches is noted" {
  var stewing = Pot.inherited()
  stewing.add(:barley, 3 * kilogram, 1)
  expect run(edit stewing, :boil, [], host: none).caught_at == 10
}

test "a party pays for every bowl by the verdict on its first" {
  water = Stew { water: bowl_size, batches: [] }
  var stewing = Pot.inherited()
  stew = stewing.ladle()
  expect (verdict.judge(:pip, water), verdict.judge(:pip, stew)) == (:disgusted, :content)
  expect Visit { guest: :pip, bowls: [water, stew, stew] }.paid() == 3
  expect Visit { guest: :pip, bowls: [stew, water, water] }.paid() == 9
}

test "a host has three times the bowls, and pays for each by the usual verdict" {
  host = each(Guest.all)
  var plain_pot = Pot.inherited(), feast_pot = Pot.inherited()
  plain_pot.pour(12 * kilogram)
  feast_pot.pour(12 * kilogram)
  plain = run(edit plain_pot, :simmer, Guest.all, host: none).visits
  feast = run(edit feast_pot, :simmer, Guest.all, host).visits
  expect feast.map(visit => visit.bowls.size)
    == Guest.all.map(guest => if guest == host { 3 * guest.bowls } else { guest.bowls })

  at = Int(host)
  expect (feast[at].bowls[0], feast[at].verdict()) == (plain[at].bowls[0], plain[at].verdict())
  expect feast[at].paid() == 3 * plain[at].paid()
}

// Who comes by, and how the inn's name draws them.
import random
import ./guests { Guest }
import ./service { Service }

pub type Renown = Int where 0 <= it <= 100

// However poor the inn's name, this many parties stop, so they're known a day ahead.
pub const sure_parties = 3

fn first_parties(seed: u64, day: Size, count: Size) -> List<Guest> {
  claim every guest: Guest { result.count(each => each == guest) <= 1 }

  var rng = random.stream(seed, 2 * day + 1)  // The market has the even streams.
  var everyone = copy Guest.all
  rng.shuffle(edit everyone)
  prove every guest: Guest { Guest.all.count(each => each == guest) == 1 }
  prove every guest: Guest { everyone.count(each => each == guest) == 1 }
  everyone.first_items(count).sorted_by(guest => Int(guest))
}

pub fn sure_to_come(seed: u64, day: Size) -> List<Guest> { first_parties(seed, day, sure_parties) }

pub fn travelers(seed: u64, day: Size, renown: Renown) -> List<Guest> {
  claim result.size == 3 + renown / 20
  claim every guest: Guest { result.count(each => each == guest) <= 1 }

  first_parties(seed, day, sure_parties + renown / 20)
}

// The host joins those on the road, or comes just once if they were on it anyway.
pub fn with_host(parties: [Guest], host: Guest?) -> List<Guest> {
  claim every guest: Guest {
    result.count(each => each == guest)
      == if host == guest { 1 } else { parties.count(each => each == guest) }
  }

  claim result.size
    == parties.size + if host is some(added) { 1 - parties.count(each => each == added) } else { 0 }

  guest = host else return copy parties
  (parties.filter(each => each != guest) + [guest]).sorted_by(each => Int(each))
}

// Each party's word moves the inn's name a tenth of the way to what they thought of it. Those who
// were turned away speak as badly as the disgusted, and a feast speaks three times in a row.
pub fn renown_after(renown: Renown, service: Service) -> Renown {
  // Delighting everyone never harms an inn's name, and disgusting everyone never helps it.
  claim if service.turned_away.is_empty()
      and service.visits.all(visit => visit.verdict() == :delighted) {
    result >= renown
  }

  claim if service.visits.all(visit => visit.verdict() == :disgusted) { result <= renown }

  // Rounding keeps it short of the 100 that an eighth party would take.
  claim if renown <= 96 { result <= 96 }

  opinions = service.visits.map(visit => (visit.guest, 25 * Int(visit.verdict())))
    + service.turned_away.map(guest => (guest, 0))
  var now = renown
  for (guest, opinion) in opinions {
    for _ in 0..guest.counts_as(service.host) { now = (9 * now + opinion + 5) / 10 }
  }

  now
}

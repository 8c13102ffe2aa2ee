// A day's trade, from dawn to closing time.
import ./guests { Guest }
import ./hearth
import ./pantry { Ingredient }
import ./pot {
  Batch, Heat, Pot, Stew, amount_of, bowl_size, dregs, has_cooked, is_bowl_of, is_steam, weight_of,
}
import ./verdict { Verdict }

// The guest eats the first bowl, and pays for the whole party by what they make of it.
pub data Visit { guest: Guest, bowls: List<Stew> } where bowls.size >= 1

pub fn Visit.verdict(self) -> Verdict { verdict.judge(@guest, @bowls[0]) }

// The prices in README.md, written apart from the table that the code reads.
spec fn owed_for(visit: Visit) -> Int {
  visit.bowls.size * match verdict.judge(visit.guest, visit.bowls[0]) {
    :disgusted => 1
    :unimpressed => 2
    :content => 3
    :pleased => 4
    :delighted => 6
  }
}

pub spec fn owed(visits: [Visit]) -> Int { visits.sum(visit => owed_for(visit)) }

pub fn Visit.paid(self) -> Size {
  claim result == owed_for(self)
  claim result >= @bowls.size  // Nobody eats for nothing.

  @bowls.size * @verdict().pence
}

pub data Service {
  host: Guest? = none,  // who was at the head of a feast, whether or not they were served
  visits: List<Visit> = [],
  turned_away: List<Guest> = [],
  caught_at: Size? = none,  // the hour at which the stew first burned
}

pub fn Service.takings(self) -> Size {
  claim result == owed(@visits)

  @visits.sum(visit => visit.paid())
}

pub spec fn times_seen(service: Service, guest: Guest) -> Int {
  service.visits.count(visit => visit.guest == guest)
    + service.turned_away.count(each => each == guest)
}

// Whether all who were `expected`, and no others, were either served or turned away.
pub spec fn saw_everyone(service: Service, expected: [Guest]) -> Bool {
  every guest: Guest {
    times_seen(service, guest) == expected.count(each => each == guest)
  }
}

spec fn is_spent(stew: Stew) -> Bool { weight_of(stew) < dregs + bowl_size }

// Whether nobody got more than they asked for, or got less while the pot could spare a bowl.
pub spec fn fed_all_it_could(service: Service, left: Stew) -> Bool {
  (service.turned_away.is_empty() or is_spent(left)) and every visit in service.visits {
    wanted = visit.guest.bowls_wanted(service.host)
    visit.bowls.size <= wanted and (visit.bowls.size == wanted or is_spent(left))
  }
}

spec fn amount_in(bowls: [Stew], ingredient: Ingredient) -> Int {
  bowls.sum(bowl => amount_of(bowl.batches, ingredient))
}

spec fn amount_served(visits: [Visit], ingredient: Ingredient) -> Int {
  visits.sum(visit => amount_in(visit.bowls, ingredient))
}

// Whether all of each ingredient that `was` in the pot is either `left` there, or was served.
pub spec fn is_accounted_for(was: Stew, left: Stew, visits: [Visit]) -> Bool {
  every ingredient: Ingredient {
    amount_of(left.batches, ingredient) + amount_served(visits, ingredient)
      == amount_of(was.batches, ingredient)
  }
}

// A bowl has an entry for every batch in the pot, so a batch is known by its place, `at`.
spec fn portion_in(bowls: [Stew], at: Int) -> Int {
  bowls.sum(bowl => bowl.batches.get(at)?.amount else 0)
}

spec fn portion_served(visits: [Visit], at: Int) -> Int {
  visits.sum(visit => portion_in(visit.bowls, at))
}

spec fn water_in(bowls: [Stew]) -> Int { bowls.sum(bowl => bowl.water) }
spec fn water_served(visits: [Visit]) -> Int { visits.sum(visit => water_in(visit.bowls)) }

// Whether `left` is all of `was` but its steam and the guests' bowls, after these hours at this
// heat.
pub spec fn has_served(was: Stew, left: Stew, heat: Heat, hours: Int, visits: [Visit]) -> Bool {
  is_steam(was.water - left.water - water_served(visits), left, heat, hours)
    and left.batches.size == was.batches.size
    and every at, batch in was.batches {
      has_cooked(batch, left.batches[at], heat, hours)
        and left.batches[at].amount + portion_served(visits, at) == batch.amount
    }
}

// Whether every batch has been burned if the stew `caught`, and none has otherwise.
pub spec fn shows_burn(was: Stew, left: Stew, caught: Bool) -> Bool {
  left.batches.size == was.batches.size
    and every at, batch in was.batches { (left.batches[at].scorched > batch.scorched) == caught }
}

// Whether `bowls` and `left` together are `was`, with nothing about it changed.
spec fn is_ladled_out(was: Stew, left: Stew, bowls: [Stew]) -> Bool {
  left.water + water_in(bowls) == was.water
    and weight_of(left) + bowls.size * bowl_size == weight_of(was)
    and left.batches.size == was.batches.size
    and every at, batch in was.batches {
      left.batches[at] == Batch { ..batch, amount: left.batches[at].amount }
        and left.batches[at].amount + portion_in(bowls, at) == batch.amount
    }
}

// Whether each bowl is a share of what the bowls before it left of `was`.
spec fn are_bowls_of(was: Stew, bowls: [Stew]) -> Bool {
  opaque
  if bowls.is_empty() { return true }
  earlier = bowls[..bowls.size - 1]
  are_bowls_of(was, earlier) and any left: Stew {
    is_ladled_out(was, left, earlier) and is_bowl_of(left, bowls[bowls.size - 1])
  }
}

// Whether each party's bowls came from the pot as it stood when they arrived.
pub spec fn are_served_from(was: Stew, heat: Heat, visits: [Visit]) -> Bool {
  opaque
  if visits.is_empty() { return true }
  earlier = visits[..visits.size - 1]
  visit = visits[visits.size - 1]
  are_served_from(was, heat, earlier) and any stew: Stew {
    has_served(was, stew, heat, visit.guest.hour - hearth.dawn, earlier)
      and are_bowls_of(stew, visit.bowls)
  }
}

// Ladles as many of the bowls as the pot can spare.
fn ladle_for(edit pot: Pot, wanted: Size) -> List<Stew> {
  claim is_ladled_out(old pot.stew, pot.stew, result)
  claim are_bowls_of(old pot.stew, result)
  claim result.size <= wanted and (result.size == wanted or is_spent(pot.stew))
  claim every ingredient: Ingredient {
    amount_of(pot.stew.batches, ingredient) + amount_in(result, ingredient)
      == amount_of(old pot.stew.batches, ingredient)
  }

  var bowls = List<Stew>()
  while bowls.size < wanted and pot.bowls_left() > 0 {
    invariant is_ladled_out(old pot.stew, pot.stew, bowls)
    invariant are_bowls_of(old pot.stew, bowls)

    bowls.push(pot.ladle())
  }

  bowls
}

fn Service.receive(edit self, guest: Guest, edit pot: Pot) {
  claim every other: Guest {
    times_seen(self, other) == times_seen(old self, other) + if other == guest { 1 } else { 0 }
  }

  claim if fed_all_it_could(old self, old pot.stew) { fed_all_it_could(self, pot.stew) }
  claim every ingredient: Ingredient {
    amount_of(pot.stew.batches, ingredient) + amount_served(@visits, ingredient)
      == amount_of(old pot.stew.batches, ingredient) + amount_served(old @visits, ingredient)
  }

  bowls = ladle_for(edit pot, guest.bowls_wanted(@host))
  if bowls.is_empty() { @turned_away.push(guest) } else { @visits.push(Visit { guest, bowls }) }
}

// If there's a `host`, they're one of the `expected`.
pub fn run(edit pot: Pot, heat: Heat, expected: [Guest], host: Guest?) -> Service {
  // Whatever isn't in the pot at closing time went out in someone's bowl.
  claim is_accounted_for(old pot.stew, pot.stew, result.visits)

  // That goes for each batch and, but for the steam, for the water too.
  claim has_served(old pot.stew, pot.stew, heat, hours: 16, result.visits)
  claim shows_burn(old pot.stew, pot.stew, result.caught_at is not none)
  claim if heat == :embers { result.caught_at is none }

  // Each bowl is a share of the pot as it stood at that hour.
  claim are_served_from(old pot.stew, heat, result.visits)

  // Everyone who comes is fed, for as long as the pot can spare a bowl.
  claim saw_everyone(result, expected)
  claim fed_all_it_could(result, pot.stew) and result.host == host
  claim if expected.is_empty() { result.visits.is_empty() and result.turned_away.is_empty() }

  var service = Service { host }
  for hour in hearth.dawn..hearth.closing_time {
    invariant is_accounted_for(old pot.stew, pot.stew, service.visits)
    invariant has_served(old pot.stew, pot.stew, heat, hour - hearth.dawn, service.visits)
    invariant shows_burn(old pot.stew, pot.stew, service.caught_at is not none)
    invariant are_served_from(old pot.stew, heat, service.visits)
    invariant fed_all_it_could(service, pot.stew)
    invariant every other: Guest {
      times_seen(service, other)
        == if other.hour < hour { expected.count(each => each == other) } else { 0 }
    }

    for at, guest in expected {
      invariant has_served(old pot.stew, pot.stew, heat, hour - hearth.dawn, service.visits)
      invariant shows_burn(old pot.stew, pot.stew, service.caught_at is not none)
      invariant are_served_from(old pot.stew, heat, service.visits)
      invariant fed_all_it_could(service, pot.stew)
      invariant every other: Guest {
        come = if other.hour < hour {
          expected
        } else if other.hour == hour {
          expected[..at]
        } else {
          []
        }

        times_seen(service, other) == come.count(each => each == other)
      }

      if guest.hour == hour { service.receive(guest, edit pot) }
    }

    caught = hearth.pass_an_hour(edit pot, heat)
    if caught and service.caught_at is none { service.caught_at = hour }
  }

  service
}

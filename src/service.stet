// A day's trade, from dawn to closing time.
import ./guests { Guest }
import ./hearth
import ./pantry { Ingredient }
import ./pot { Heat, Pot, Stew, amount_of }
import ./verdict { Verdict }

// The guest eats the first bowl, and pays for the whole party by what they make of it.
pub data Visit { guest: Guest, bowls: List<Stew> } where bowls.size >= 1

pub fn Visit.verdict(self) -> Verdict { verdict.judge(@guest, @bowls[0]) }
pub fn Visit.paid(self) -> Size { @bowls.size * @verdict().pence }

pub data Service {
  visits: List<Visit> = [],
  turned_away: List<Guest> = [],
  caught_at: Size? = none,  // the hour at which the stew first burned
}

pub fn Service.takings(self) -> Size { @visits.sum(visit => visit.paid()) }

spec fn amount_in(bowls: [Stew], ingredient: Ingredient) -> Int {
  bowls.sum(bowl => amount_of(bowl.batches, ingredient))
}

spec fn amount_served(visits: [Visit], ingredient: Ingredient) -> Int {
  visits.sum(visit => amount_in(visit.bowls, ingredient))
}

// Whether all of each ingredient that `was` in the pot is either `left` there, or was served.
pub spec fn is_accounted_for(was: Stew, left: Stew, visits: [Visit]) -> Bool {
  every ingredient: Ingredient {
    amount_of(left.batches, ingredient) + amount_served(visits, ingredient)
      == amount_of(was.batches, ingredient)
  }
}

// Ladles as many of the bowls as the pot can spare.
fn ladle_for(edit pot: Pot, wanted: Size) -> List<Stew> {
  claim every ingredient: Ingredient {
    amount_of(pot.stew.batches, ingredient) + amount_in(result, ingredient)
      == amount_of(old pot.stew.batches, ingredient)
  }

  var bowls = List<Stew>()
  while bowls.size < wanted and pot.bowls_left() > 0 { bowls.push(pot.ladle()) }
  bowls
}

fn Service.receive(edit self, guest: Guest, edit pot: Pot) {
  claim every ingredient: Ingredient {
    amount_of(pot.stew.batches, ingredient) + amount_served(@visits, ingredient)
      == amount_of(old pot.stew.batches, ingredient) + amount_served(old @visits, ingredient)
  }

  bowls = ladle_for(edit pot, guest.bowls)
  if bowls.is_empty() { @turned_away.push(guest) } else { @visits.push(Visit { guest, bowls }) }
}

pub fn run(edit pot: Pot, heat: Heat, expected: [Guest]) -> Service {
  // Whatever isn't in the pot at closing time went out in someone's bowl.
  claim is_accounted_for(old pot.stew, pot.stew, result.visits)

  var service = Service {}
  for hour in hearth.dawn..hearth.closing_time {
    invariant is_accounted_for(old pot.stew, pot.stew, service.visits)

    for guest in expected {
      if guest.hour == hour { service.receive(guest, edit pot) }
    }

    caught = hearth.burn_for_an_hour(edit pot, heat)
    if caught and service.caught_at is none { service.caught_at = hour }
  }

  pot.forget_finished()
  service
}

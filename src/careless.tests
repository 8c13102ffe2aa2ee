// Inns that are kept at random, so that they burn, run dry and serve raw food, even at feasts.
import random
import ./guests { Guest }
import ./inn { Inn, inn_with }
import ./pantry { Ingredient }
import ./pot { Heat }
import ./taste
import ./week { Weekday }

// A morning's work, after which the inn can always open.
pub fn prepare(edit inn: Inn, edit rng: random.Rng) {
  for ingredient in rng.sample(Ingredient.all, 2) {
    inn.buy(ingredient, rng.between(1, 3)) catch _ {}
  }

  if rng.below(3) > 0 {
    inn.add_water(rng.between(1, 16)) catch _ {}
  }

  inn.set_heat(if inn.purse < 12 { :embers } else { Heat.all[rng.below(3)] })
}

// This goes before the shopping, which would leave no money for it.
pub fn plan_feasts(edit inn: Inn, edit rng: random.Rng) {
  _ = inn.cancel(Guest.all[rng.below(12)]) catch _ {}
  _ = inn.invite(Guest.all[rng.below(12)], Weekday.all[rng.below(7)]) catch _ {}
}

// Two inns just before they open, on each of forty days. Only the second gives feasts.
pub fn mornings(seed: u64) -> List<Inn> {
  var all = List<Inn>()
  for gives_feasts in [false, true] {
    var inn = Inn.new(seed), rng = random.new(seed)
    for _ in 0..40 {
      if gives_feasts { plan_feasts(edit inn, edit rng) }
      prepare(edit inn, edit rng)
      all.push(inn)
      _ = inn.open()
    }
  }

  all
}

// It's well enough off to fill the week, and a few guests are one delight from a keepsake.
pub fn rich_inn(seed: u64) -> Inn {
  inn_with(Inn.new(seed), purse: 1500, served: [(:pip, 2), (:hob, 2), (:anselm, 2), (:fen, 3)])
}

// An inn whose stew is kept low and on the edge of burning, on each of forty days. That's where an
// open day and a shut one differ most.
pub fn low_mornings(seed: u64) -> List<Inn> {
  var all = List<Inn>(), inn = rich_inn(seed), rng = random.new(seed)
  for _ in 0..40 {
    if rng.below(3) == 0 { plan_feasts(edit inn, edit rng) }
    inn.add_water(rng.between(1, 2)) catch _ {}
    if taste.body(inn.pot.stew) < 30 {
      inn.buy(:potatoes, 1) catch _ {}
    }

    inn.set_heat(if taste.body(inn.pot.stew) < 40 and rng.below(2) == 0 { :boil } else { :simmer })
    all.push(inn)
    _ = inn.open()
  }

  all
}

// These go by the bookings, and share nothing with the code that plays the day.
pub fn is_host(inn: Inn, guest: Guest, day: Int) -> Bool {
  inn.feasts().any(feast => feast.host == guest and feast.day == day)
}

pub fn bowls_for(inn: Inn, guest: Guest) -> Int {
  if is_host(inn, guest, inn.day) { 3 * guest.bowls } else { guest.bowls }
}

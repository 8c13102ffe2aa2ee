// What the fire does to the pot, hour by hour.
import ./pantry { Ingredient }
import ./pot { Heat, Pot, Stew, amount_of, has_stewed }
import ./taste

// Whether the stew sticks to the bottom and burns at this heat.
pub fn catches(stew: Stew, heat: Heat) -> Bool {
  // A thick stew burns at a boil, and a stodgy or dry one at a simmer too. Nothing else does.
  spec is_stodgy_or_dry = stew.water == 0 or taste.thickness(stew) == :stodgy
  claim if heat == :embers { not result }
  claim if heat == :simmer { result == is_stodgy_or_dry }
  claim if heat == :boil {
    result == (is_stodgy_or_dry or taste.thickness(stew) == :thick)
  }

  match heat {
    :embers => false
    :simmer => stew.water == 0 or taste.thickness(stew) is :stodgy
    :boil => stew.water == 0 or taste.thickness(stew) is :thick | :stodgy
  }
}

// Lowering the heat, as the forecast advises, never makes a stew burn.
pub proof fn a_lower_fire_is_safer(stew: Stew, lower: Heat, higher: Heat) {
  require lower.pace <= higher.pace

  claim if catches(stew, lower) { catches(stew, higher) }
}

// The inn's hours. The fire is at the player's heat between them, and banked to embers overnight.
pub const dawn = 6
pub const closing_time = 22

// What a day's wood costs, in pence. Embers need only sticks from the hedge.
pub table firewood(heat: Heat) -> Size {
  :embers => 0
  :simmer => 5
  :boil   => 12
}

claim firewood(:embers) == 0 and firewood(:simmer) == 5 and firewood(:boil) == 12

// Cooks the stew for an hour, and burns it too if it catches. Returns whether it did.
pub fn pass_an_hour(edit pot: Pot, heat: Heat) -> Bool {
  claim result == catches(old pot.stew, heat)
  claim has_stewed(old pot.stew, pot.stew, heat, hours: 1, burning: if result { 1 } else { 0 })
  claim every ingredient: Ingredient {
    amount_of(pot.stew.batches, ingredient) == amount_of(old pot.stew.batches, ingredient)
  }

  caught = catches(pot.stew, heat)
  if caught { pot.scorch() }
  pot.cook_for_an_hour(heat)
  caught
}

pub fn pass_the_night(edit pot: Pot) {
  claim has_stewed(old pot.stew, pot.stew, :embers, hours: 8, burning: 0)
  claim every ingredient: Ingredient {
    amount_of(pot.stew.batches, ingredient) == amount_of(old pot.stew.batches, ingredient)
  }

  for hour in closing_time..24 + dawn {
    invariant has_stewed(old pot.stew, pot.stew, :embers, hour - closing_time, burning: 0)

    _ = pass_an_hour(edit pot, :embers)
  }
}

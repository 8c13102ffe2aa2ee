// What the fire does to the pot, hour by hour.
import ./pantry { Ingredient }
import ./pot { Heat, Pot, Stew, amount_of }
import ./taste

// Whether the stew sticks to the bottom and burns at this heat.
pub fn catches(stew: Stew, heat: Heat) -> Bool {
  match heat {
    :embers => false
    :simmer => stew.water == 0 or taste.thickness(stew) is :stodgy
    :boil => stew.water == 0 or taste.thickness(stew) is :thick | :stodgy
  }
}

// The inn's hours. The fire is at the player's heat between them, and banked to embers overnight.
pub const dawn = 6
pub const closing_time = 22

// What a day's wood costs, in pence. Embers need only sticks from the hedge.
pub table firewood(heat: Heat) -> Size {
  :embers => 0
  :simmer => 5
  :boil   => 12
}

// Returns whether the stew caught.
pub fn burn_for_an_hour(edit pot: Pot, heat: Heat) -> Bool {
  claim every ingredient: Ingredient {
    amount_of(pot.stew.batches, ingredient) == amount_of(old pot.stew.batches, ingredient)
  }

  caught = catches(pot.stew, heat)
  if caught { pot.scorch() }
  pot.cook_for_an_hour(heat)
  caught
}

pub fn pass_the_night(edit pot: Pot) {
  claim every ingredient: Ingredient {
    amount_of(pot.stew.batches, ingredient) == amount_of(old pot.stew.batches, ingredient)
  }

  for _ in closing_time..24 + dawn { _ = burn_for_an_hour(edit pot, :embers) }
}

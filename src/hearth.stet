// What the fire does to the pot, hour by hour.
import ./pot { Heat, Pot, Stew }
import ./taste

// Whether the stew sticks to the bottom and burns at this heat.
pub fn catches(stew: Stew, heat: Heat) -> Bool {
  match heat {
    :embers => false
    :simmer => stew.water == 0 or taste.thickness(stew) is :stodgy
    :boil => stew.water == 0 or taste.thickness(stew) is :thick | :stodgy
  }
}

// Returns whether the stew caught.
pub fn burn_for_an_hour(edit pot: Pot, heat: Heat) -> Bool {
  caught = catches(pot.stew, heat)
  if caught { pot.scorch() }
  pot.cook_for_an_hour(heat)
  caught
}

// How a day passes for the pot, whether it's really played or only tried on a copy for a forecast.
import ./guests { Guest }
import ./hearth
import ./pot { Heat, Pot, Stew }
import ./service { Service }

pub type Doors = open | shut

// All that decides the day, besides the pot. If there's a `host`, they're one of the `expected`.
pub data Plan { doors: Doors, heat: Heat, expected: List<Guest> = [], host: Guest? = none }

pub fn Plan.until_closing(self, edit pot: Pot) -> Service {
  service.run(edit pot, @heat, @expected, @host)
}

// The day and then the night. Also returns what was left at closing time.
pub fn Plan.until_morning(self, edit pot: Pot) -> (Service, Stew) {
  served = @until_closing(edit pot)
  left = copy pot.stew
  if @doors == :open { pot.forget_finished() }  // Only the ladle can finish a batch.
  hearth.pass_the_night(edit pot)
  (served, left)
}

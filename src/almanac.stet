// Gran's notes on each ingredient, worked out from the tables that the pot itself uses.
import ./hearth
import ./market { Lot }
import ./pantry { Ingredient, Stage }
import ./pot { Heat, liter }
import ./taste { Flavor }
import ./words

const typical_pot = 30 * liter
const open_hours = hearth.closing_time - hearth.dawn

// By the clock, from dawn, with days at this heat and nights on embers.
fn hours_to_tender(ingredient: Ingredient, heat: Heat) -> Size {
  var hours = 0, cooked = 0
  while cooked < ingredient.tender_at {
    cooked += if hours % 24 < open_hours { heat.pace } else { Heat.embers.pace }
    hours += 1
  }

  hours
}

// When something that goes in this morning will be fit to eat.
pub fn readiness(ingredient: Ingredient, heat: Heat) -> Text {
  hour = hearth.dawn + hours_to_tender(ingredient, heat)
  if hour >= hearth.closing_time { return "At this heat, it'll be raw all day." }
  "At this heat, it'll be ready by {words.clock(hour)}."
}

// How long it takes to dissolve, over days at a simmer and nights on embers.
fn time_to_dissolve(ingredient: Ingredient) -> Text {
  if ingredient.dissolved_at <= open_hours * Heat.simmer.pace {
    return "{ingredient.dissolved_at.ceil_div(Heat.simmer.pace)} h"
  }

  per_day = open_hours * Heat.simmer.pace + (24 - open_hours) * Heat.embers.pace
  "{(ingredient.dissolved_at + per_day / 2) / per_day} d"
}

// The strongest things that one lot adds to a typical pot.
fn effects(ingredient: Ingredient, lot: Lot, stage: Stage) -> Text {
  character = taste.character(ingredient, stage)
  strengths = Flavor.all.map(flavor => ("{flavor.name}", Int(character.strength(flavor))))
    + [("body", Int(character.body))]
  strengths
    .map(((name, strength)) => (name, (strength * lot.amount + typical_pot / 2) / typical_pot))
    .filter(effect => effect.1 >= 2)
    .sorted_by(effect => -effect.1)
    .first_items(3)
    .map(((name, level)) => "{name} {level}")
    .join(", ")
}

fn row(name: Str, tender_in: Str, tender: Str, dissolved_in: Str, dissolved: Str) -> Text {
  "  {name.pad_end(10)}{tender_in.pad_start(4)}  {tender.pad_end(28)}{dissolved_in}  "
    + "{dissolved}\n"
}

pub fn page() -> Text {
  var text = "Gran's almanac: what one lot adds to 30 liters, and when, at a simmer.\n"
  text += "{" ".repeat(12)}Tender after{" ".repeat(22)}Dissolved after\n"
  for ingredient in Ingredient.all {
    lot = market.lot(ingredient) else continue
    text += row(
      ingredient.label,
      "{hours_to_tender(ingredient, :simmer)} h",
      effects(ingredient, lot, :tender),
      time_to_dissolve(ingredient),
      effects(ingredient, lot, :dissolved),
    )
  }

  text + words.paragraph(
    "In the margin: \"By day, embers take twice as long, and a boil half. Nights are on embers. "
      + "Body is thickness: brothy from 12, hearty from 25, thick from 40, stodgy from 60. "
      + "Everyone wants a little salt and something to chew, and nobody wants it bitter. A kilo of "
      + "something raw will pass in a well-filled pot, but two won't. The more that's melted into "
      + "it, the better it gets.\""
  )
}

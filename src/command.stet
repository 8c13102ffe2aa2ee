// Reads what the player types.
import ./guests { Guest }
import ./inn { Count }
import ./market
import ./pantry { Ingredient }
import ./pot { Heat }
import ./week { Weekday }

pub type Command =
  | buy(Ingredient, lots: Count)
  | water(liters: Count)
  | heat(Heat)
  | invite(Guest, Weekday)
  | cancel(Guest)
  | open
  | shut
  | taste
  | taste_for(Guest)
  | almanac
  | guests
  | feasts
  | market
  | pot
  | help
  | quit

pub table Mistake    | message: Str {
  unknown_command    | "That's nothing an innkeeper does. `help` lists what you can do."
  unknown_ingredient | "Nobody here has heard of that. `market` lists what's for sale."
  bad_buy            | "Say how many lots of what, as in `buy 2 turnips`."
  bad_water          | "Say how many whole liters, as in `water 5`."
  bad_heat           | "Say `heat embers`, `heat simmer` or `heat boil`."
  bad_invite         | "Say who and which day, as in `invite hob friday`."
  bad_cancel         | "Say whose feast, as in `cancel hob`."
  picking_out        | "Gran's one rule: what goes in the pot comes out by the ladle, or not at all."
}

// The first three letters are enough, so "turnip" and "potato" work too. So does a ware's whole
// name with an "s" added.
fn is_called(ingredient: Ingredient, word: Str) -> Bool {
  is_start = word.size >= 3 and ingredient.name.starts_with(word)
  is_plural = market.lot(ingredient) is not none and word == "{ingredient.name}s"
  is_start or is_plural
}

fn ingredient_named(word: Str) -> Ingredient {
  Ingredient.all.first_where(each => is_called(each, word)) else fail Mistake.unknown_ingredient
}

fn count_in(word: Str) -> Count? { Count.of(try word.to_int()) }

fn parse_water(amount: [Str]) -> Command {
  [number] = amount else fail Mistake.bad_water
  :water(count_in(number) else fail Mistake.bad_water)
}

fn parse_purchase(words: [Str]) -> Command {
  match words {
    ["water", ..] => parse_water(words[1..])
    [.., "water"] => parse_water(words[..words.size - 1])
    [name] if name.to_int() is none => :buy(ingredient_named(name), 1)
    [number, name] if count_in(number) is some(lots) => :buy(ingredient_named(name), lots)
    [name, number] if count_in(number) is some(lots) => :buy(ingredient_named(name), lots)
    else => fail Mistake.bad_buy
  }
}

fn parse_invitation(words: [Str]) -> Command {
  [name, day] = words else fail Mistake.bad_invite
  host = Guest.from_name(name) else fail Mistake.bad_invite
  :invite(host, Weekday.from_name(day) else fail Mistake.bad_invite)
}

// Returns none for a blank line.
pub fn parse(line: Str) -> Command? {
  lowered = line.lower_ascii()
  words = lowered.words().list()
  match words {
    [] => none
    ["buy" | "add", ..] => parse_purchase(words[1..])
    ["water", ..] => parse_water(words[1..])
    ["heat", name] => :heat(Heat.from_name(name) else fail Mistake.bad_heat)
    ["heat", ..] => fail Mistake.bad_heat
    [name] if Heat.from_name(name) is some(heat) => :heat(heat)
    ["invite", ..] => parse_invitation(words[1..])
    ["cancel", name] => :cancel(Guest.from_name(name) else fail Mistake.bad_cancel)
    ["cancel", ..] => fail Mistake.bad_cancel
    ["open"] => :open
    ["shut"] => :shut
    ["taste"] => :taste
    ["taste", name] if Guest.from_name(name) is some(guest) => :taste_for(guest)
    ["almanac"] => :almanac
    ["guests"] => :guests
    ["feasts"] => :feasts
    ["market"] => :market
    ["pot"] => :pot
    ["help" | "?"] => :help
    ["quit" | "exit"] => :quit
    ["remove" | "pick" | "take" | "undo" | "drain" | "empty", ..] => fail Mistake.picking_out
    else => fail Mistake.unknown_command
  }
}

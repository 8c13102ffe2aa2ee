// Tools that tests share. inn.tests has `inn_with`, which sets up an inn, and main.tests has those
// for running the whole program.
import ./command { Command }
import ./game
import ./inn { Inn }

pub fn parsed(line: Str) -> Command { command.parse(line) else panic("the line isn't blank") }

// Returns the reply.
pub fn play_line(edit inn: Inn, line: Str) -> Text { game.respond(edit inn, parsed(line)) }

// A new kind of command has to be given its words here, and is then drawn like the rest.
pub fn typed_as(order: Command) -> Text {
  match order {
    :buy(ingredient, lots) => "buy {lots} {ingredient.name}"
    :water(liters) => "water {liters}"
    :heat(heat) => "heat {heat.name}"
    :invite(host, weekday) => "invite {host.name} {weekday.name}"
    :cancel(host) => "cancel {host.name}"
    :taste_for(guest) => "taste {guest.name}"
    :open | :shut | :taste | :almanac | :guests | :feasts | :market | :pot | :help | :quit => {
      "{order}"
    }
  }
}

// The same words, with one space between each, whatever the line breaks and the columns were.
pub fn one_line(text: Str) -> Text { text.words().list().join(" ") }

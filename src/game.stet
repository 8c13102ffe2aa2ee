// Carries out one command, and words the reply.
import ./almanac
import ./command { Command }
import ./day { Doors }
import ./evening
import ./guests { Guest }
import ./inn { Count, Inn, Refusal }
import ./morning
import ./pantry { Ingredient }
import ./regulars
import ./tasting
import ./week { Weekday }
import ./words { paragraph }

pub const welcome = """
  THE POT THAT NEVER EMPTIES

  Your grandmother lit this fire before you were born, and the pot over it has
  not been empty since. Now the inn is yours, and so is her ladle. Whatever you
  put in today, somebody will still be tasting next week.

  Twelve travelers use this road. See if you can win every one of them.

  """

pub const welcome_back = "The fire is still in, and the pot is as you left it.\n"
pub const unsaved = "This game won't be kept. To keep one, name a file when you start.\n"
pub const hint = "Try `buy 2 turnips`, `water 3`, `taste`, then `open`. `help` lists the rest.\n"

const help = """
  buy 2 turnips   buy two lots, which go straight into the pot for good
  water 5         add five liters from the well, for nothing
  heat simmer     set the fire: embers (slow), simmer, or boil (fast, but it
                  steams away much water, and burns a thick stew)
  open            open the doors, and see the day through
  shut            keep the doors shut, and let the pot cook until tomorrow.
                  Wood costs the same. You can't shut on the day of a feast
  taste           how the stew is now, and how it will be at this heat
  taste hob       the same, with the bowl that one of today's guests will get
  pot             list what's in the pot
  almanac         Gran's notes on what each ingredient does, and when
  guests          the guest book: who likes what, and their keepsakes
  invite hob friday
                  pay for a feast, two to seven days ahead, for a guest you've
                  served. It's three parties' worth of bowls and renown, and
                  one delight wins the keepsake, unless it's already won
  cancel hob      call a feast off, unless it's today or tomorrow, and get
                  half of what you paid back
  feasts          the feasts that are booked, and what another would cost
  market          see today's prices again
  quit            bank the fire and stop playing

  """

fn refusal_line(inn: Inn, refusal: Refusal) -> Text {
  paragraph(match refusal {
    :not_for_sale => "There's no more of that to be had, at any price."
    :no_room => "It won't fit. There's room for {words.volume(inn.pot.room())} more."
    :too_dear(price) => "That comes to {price}d, and you have {inn.purse}d."
    :wood_too_dear(price) => morning.wood_line(price)
    :never_served(guest) => "You've never served {guest.label}."
    :already_booked(guest) => "{guest.label} already has a feast booked."
    :too_soon => "Nobody can get up a feast by tomorrow."
    :day_taken(weekday) => "{weekday.label} is already taken."
    :not_booked(guest) => "{guest.label} has no feast booked."
    :set_out(guest) => "{guest.label} has already set out."
    :feast_today(host) => "You can't shut today: {host.label} is coming for a feast."
  })
}

fn buy(edit inn: Inn, ingredient: Ingredient, lots: Count) -> Text {
  purse = inn.purse
  room = inn.pot.room()
  inn.buy(ingredient, lots) catch refusal { return refusal_line(inn, refusal) }
  added = "In goes {words.weight(room - inn.pot.room())} of {ingredient.label}"
  left = "You have {inn.purse}d, and room for {words.volume(inn.pot.room())}."
  paragraph("{added}, for {purse - inn.purse}d. {left}")
    + paragraph(almanac.readiness(ingredient, inn.heat))
    + morning.wood_warning(inn)
}

// Empty unless the host's keepsake is already won.
fn keepsake_warning(inn: Inn, host: Guest) -> Text {
  if not inn.book.has_keepsake(host) { return "" }
  paragraph("{host.label} has already left a keepsake, and won't leave another.")
}

fn invite(edit inn: Inn, host: Guest, weekday: Weekday) -> Text {
  feast = inn.invite(host, weekday) catch refusal { return refusal_line(inn, refusal) }
  paragraph(
    "{host.label} will feast here on {words.weekday(feast.day)}, day {feast.day}, wanting "
      + "{host.bowls_wanted(host)} bowls. That's {feast.paid}d, and you have {inn.purse}d."
  )
    + keepsake_warning(inn, host)
    + morning.wood_warning(inn)
}

fn cancel(edit inn: Inn, host: Guest) -> Text {
  refund = inn.cancel(host) catch refusal { return refusal_line(inn, refusal) }
  paragraph("The feast is off. You get {refund}d back, and have {inn.purse}d.")
}

fn feasts(inn: Inn) -> Text {
  booked = if inn.feasts().is_empty() { "No feast is booked.\n" } else { morning.bookings(inn) }
  "{booked}A feast costs {inn.feast_price()}d.\n"
}

fn taste_for(inn: Inn, guest: Guest) -> Text {
  if not inn.expected().has(guest) { return paragraph("{guest.label} isn't on the road today.") }
  tasting.page(inn, guest) + morning.wood_warning(inn)
}

fn pass_day(edit inn: Inn, doors: Doors) -> Text {
  closed = (if doors == :open { inn.open() } else { inn.shut() }) catch refusal {
    return refusal_line(inn, refusal)
  }

  evening.page(closed, inn) + morning.page(inn)
}

// What a command is meant to do to the inn. It's only for claims to compare `respond` with.
fn after_command(take inn: Inn, command: Command) -> Inn {
  match command {
    :buy(ingredient, lots) => inn.buy(ingredient, lots) catch _ {}
    :water(liters) => inn.add_water(liters) catch _ {}
    :heat(heat) => inn.set_heat(heat)
    :invite(host, weekday) => _ = inn.invite(host, weekday) catch _ { return inn }
    :cancel(host) => _ = inn.cancel(host) catch _ { return inn }
    :open => _ = inn.open() catch _ { return inn }
    :shut => _ = inn.shut() catch _ { return inn }
    :taste | :taste_for(_) | :almanac | :guests | :feasts | :market | :pot | :help | :quit => {}
  }

  inn
}

// The reply is whole lines.
pub fn respond(edit inn: Inn, command: Command) -> Text {
  // Looking at something changes nothing, and a move does what was asked and no more.
  claim identical(inn, after_command(old inn, command))

  match command {
    :buy(ingredient, lots) => buy(edit inn, ingredient, lots)
    :water(liters) => {
      inn.add_water(liters) catch refusal { return refusal_line(inn, refusal) }
      paragraph(morning.pot_line(inn))
    }
    :heat(heat) => {
      inn.set_heat(heat)
      paragraph(morning.fire_line(heat)) + morning.wood_warning(inn)
    }
    :invite(host, weekday) => invite(edit inn, host, weekday)
    :cancel(host) => cancel(edit inn, host)
    :open => pass_day(edit inn, :open)
    :shut => pass_day(edit inn, :shut)
    :taste => tasting.page(inn) + morning.wood_warning(inn)
    :taste_for(guest) => taste_for(inn, guest)
    :almanac => almanac.page()
    :guests => regulars.page(inn.book)
    :feasts => feasts(inn)
    :market => morning.market_board(inn)
    :pot => evening.survivors(inn.pot.stew)
    :help => help
    :quit => "You bank the fire. The pot goes on murmuring to itself.\n"
  }
}

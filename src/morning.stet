// What the player reads before opening.
import ./hearth
import ./inn { Inn }
import ./market { Offer }
import ./pot { Heat }
import ./regulars
import ./road
import ./taste
import ./words { paragraph }

pub table fire(heat: Heat) -> Str {
  :embers => "down to embers"
  :simmer => "at a simmer"
  :boil   => "at a rolling boil"
}

pub fn pot_line(inn: Inn) -> Text {
  stew = inn.pot.stew
  "The pot holds {words.volume(stew.weight())} of {taste.thickness(stew).name} stew, with room "
    + "for {words.volume(inn.pot.room())} more."
}

pub fn fire_line(heat: Heat) -> Text {
  price = hearth.firewood(heat)
  "The fire is {fire(heat)} ({if price == 0 { "free" } else { "{price}d a day" }})."
}

pub fn wood_line(price: Size) -> Text {
  "You can't pay {price}d for today's wood. Lower the heat: embers are free."
}

// Empty unless the purse is too light for the fire as it's set.
pub fn wood_warning(inn: Inn) -> Text {
  price = hearth.firewood(inn.heat)
  if price <= inn.purse { return "" }
  paragraph(wood_line(price))
}

fn stall(offer: Offer) -> Text {
  note = match offer.supply {
    :glut => " cheap!"
    :usual => ""
    :scarce => " scarce"
  }

  "{offer.ingredient.label.pad_end(10)}{words.weight(offer.amount).pad_start(7)}"
    + "{"{offer.price}d".pad_start(5)}{note}"
}

pub fn market_board(inn: Inn) -> Text {
  stalls = market.offers(inn.seed, inn.day).map(offer => stall(offer))
  rows = stalls.size.ceil_div(2)
  var board = "At the market, by the lot (you have {inn.purse}d):\n"
  for row in 0..rows {
    board += "  {stalls[row].pad_end(34)}{stalls.get(rows + row) else ""}".trim_end() + "\n"
  }

  board
}

// Soonest first. It's empty unless a feast is booked.
pub fn bookings(inn: Inn) -> Text {
  if inn.feasts().is_empty() { return "" }
  var list = "Feasts booked:\n"
  for feast in inn.feasts().sorted_by(each => each.day) {
    day = if feast.day == inn.day { "today" } else { words.weekday(feast.day) }
    list += "  {day.pad_end(11)}{feast.host.label.pad_end(24)}{regulars.liking(inn.book, feast.host)}\n"
  }

  list
}

fn road_news(inn: Inn) -> Text {
  expected = inn.expected()
  bowls = expected.sum(guest => guest.bowls_wanted(inn.host_on(inn.day)))
  var news = "On the road today, wanting {bowls} bowls:\n"
  for guest in expected {
    news += "  {words.clock(guest.hour).pad_start(5)}  {guest.label.pad_end(24)}{regulars.liking(inn.book, guest)}\n"
  }

  promised = road.with_host(road.sure_to_come(inn.seed, inn.day + 1), inn.host_on(inn.day + 1))
  tomorrow = promised.map(guest => "{guest.label}")
  news + paragraph("Tomorrow you can count on {words.listed(tomorrow)}.")
}

pub fn page(inn: Inn) -> Text {
  words.heading("{words.weekday(inn.day)} morning, day {inn.day}")
    + paragraph("{pot_line(inn)} {fire_line(inn.heat)}")
    + "\n{road_news(inn)}{bookings(inn)}\n{market_board(inn)}"
}

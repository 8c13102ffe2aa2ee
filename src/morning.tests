import ./careless
import ./game
import ./guests { Guest }
import ./helpers { one_line }
import ./plain_verdict { average }

// The page's three parts, about the pot, the road and the market, whatever the line breaks.
fn parts(inn: Inn) -> List<Text> {
  text = page(inn)
  found = text.split_text("\n\n").map(part => one_line(part))
  expect found.size == 3
  found
}

fn liters(amount: Int) -> Text { "{amount / 1_000_000}.{amount / 100_000 % 10} L" }

test "the page is laid out in columns, with the tastes of those who have been served" {
  var inn = Inn.new(7)
  inn.buy(:bones, 3)
  _ = inn.shut()
  inn.set_heat(:embers)
  _ = inn.open()
  expect page(inn) == """

    == Wednesday morning, day 3 ==================================================
    The pot holds 21.6 L of hearty stew, with room for 18.3 L more. The fire is
    down to embers (free).

    On the road today, wanting 13 bowls:
      11 am  Wren the post-rider     fiery, says Gran's book
       1 pm  Lady Odile              herby, hearty, mutton; not earthy
       2 pm  Pip the goose-girl      sweet, says Gran's book
       9 pm  Fen the fiddler         sweet, says Gran's book
    Tomorrow you can count on Tansy the herbwife, Gudrun the drover and Quill the
    tax clerk.

    At the market, by the lot (you have 41d):
      turnips    1.0 kg   4d scarce     beans      1.0 kg   4d cheap!
      cabbage    1.0 kg   4d            bones      1.0 kg   9d
      potatoes   1.0 kg   5d            eel         500 g  10d
      carrots    1.0 kg   8d            bacon       500 g  22d
      onions     1.0 kg   9d            mutton     1.0 kg  30d
      apples     1.0 kg  10d            thyme       100 g  11d
      mushrooms   500 g  13d            pepper       50 g  17d
      barley      500 g   6d            salt         50 g   2d

    """
}

test "the morning page is true of the day, the pot and the wood" (seed: u64) {
  set_time_limit(120s)
  for before in careless.mornings(seed) {
    var inn = copy before
    evening = inn.open()
    weekdays = ["Monday", "Tuesday", "Wednesday", "Thursday", "Friday", "Saturday", "Sunday"]
    today = "{weekdays[(evening.day - 1) % 7]} morning, day {evening.day}"

    stew = before.pot.stew
    held = stew.water + stew.batches.sum(batch => batch.amount)
    body = average(stew, batch => taste.character(batch.ingredient, batch.stage()).body)
    steps = [12, 25, 40, 60].count(from => body >= from)
    thickness = ["watery", "brothy", "hearty", "thick", "stodgy"][steps]
    flames = match before.heat {
      :embers => "down to embers (free)"
      :simmer => "at a simmer ({evening.firewood}d a day)"
      :boil => "at a rolling boil ({evening.firewood}d a day)"
    }

    expect one_line(parts(before)[0].replace("=", ""))
      == "{today} The pot holds {liters(held)} of {thickness} stew, with room for "
        + "{liters(40_000_000 - held)} more. The fire is {flames}."
  }
}

test "the morning page lists those who then come, and the bowls that they want" (seed: u64) {
  set_time_limit(120s)
  for before in careless.mornings(seed) {
    var inn = copy before
    day = inn.open().service
    came = day.visits.map(visit => visit.guest) + day.turned_away
    rows = came.map(guest => {
      "{words.clock(guest.hour)} {guest.label} {regulars.liking(before.book, guest)}"
    })

    news = parts(before)[1]
    (today, promise) = news.cut_text(" Feasts booked: ").0.cut_text(" Tomorrow you can count on ")
    bowls = came.sum(guest => careless.bowls_for(before, guest))
    expect today == "On the road today, wanting {bowls} bowls: {rows.join(" ")}"

    sure = road.sure_to_come(inn.seed, inn.day)
    promised =
      Guest.all.filter(guest => sure.has(guest) or careless.is_host(before, guest, inn.day))
    expect promise == "{words.listed(promised.map(guest => "{guest.label}"))}."
    expect sure.size == 3 and promised.all(guest => inn.expected().has(guest))
  }
}

test "the morning page lists the bookings, soonest first" (seed: u64) {
  set_time_limit(120s)
  for inn in careless.mornings(seed) {
    var rows = List<Text>()
    for day in inn.day..=inn.day + 7 {
      for host in Guest.all.filter(guest => careless.is_host(inn, guest, day)) {
        name = if day == inn.day { "today" } else { words.weekday(day) }
        rows.push("{name} {host.label} {regulars.liking(inn.book, host)}")
      }
    }

    listed = parts(inn)[1].cut_text(" Feasts booked: ").1.map(text => "{text}")
    expect listed == if rows.is_empty() { none } else { rows.join(" ") }
  }
}

// The marks go by the price, so they don't rely on the offer's own word for its supply.
test "the board marks what's half price as cheap, and what's double as scarce" (seed: u64) {
  set_time_limit(120s)
  for inn in careless.mornings(seed) {
    stalls = market.offers(inn.seed, inn.day).map(offer => {
      usual = (market.lot(offer.ingredient) else panic("it's for sale")).usual_price
      mark = if offer.price == usual / 2 {
        " cheap!"
      } else if offer.price == 2 * usual {
        " scarce"
      } else {
        ""
      }

      "{offer.ingredient.label} {words.weight(offer.amount)} {offer.price}d{mark}"
    })

    rows = List.filled_by(8, row => "{stalls[row]} {stalls[row + 8]}")
    expect parts(inn)[2] == "At the market, by the lot (you have {inn.purse}d): {rows.join(" ")}"
  }
}

test "the page that follows an evening is the next morning's" (seed: u64) {
  var inn = Inn.new(seed)
  reply = game.respond(edit inn, :open)
  expect inn.day == 2 and reply.ends_with(page(inn))
}

// Whole games, played by simple innkeepers, to see that care is worth taking.
import json
import ./guests { Guest, tastes }
import ./hearth
import ./helpers { one_line, play_line, typed_as }
import ./pot { Heat, Stew, liter }
import ./road
import ./service
import ./taste { Flavor }
import ./verdict

type Keeper = only_water | only_turnips | routine | careful

fn top_up(edit inn: Inn) {
  short = (30 * liter - inn.pot.stew.weight()) / liter
  if short > 0 { inn.add_water(short) }
}

// How well two days would go with the pot topped up: the money, and guests who are newly won.
fn outlook(take inn: Inn) -> Int {
  for _ in 0..2 {
    top_up(edit inn)
    _ = inn.open() catch _ { return 0 }
  }

  inn.purse + 2 * inn.renown + 15 * Guest.all.sum(guest => inn.book.delights(guest))
}

// Buys whatever most improves the outlook, until nothing does.
fn shop_with_care(edit inn: Inn) {
  loop {
    options = Ingredient.all.filter_map(ingredient => {
      var trial = copy inn
      trial.buy(ingredient, 1) catch _ { return none }
      (outlook(trial), ingredient)
    })

    (worth, best) = options.max_by(option => option.0) else return
    if worth <= outlook(inn) - 3 { return }
    inn.buy(best, 1)
  }
}

const shopping_lists: List<List<Text>> = [
  ["bones", "carrots", "salt"],
  ["potatoes", "onions", "thyme"],
  ["bacon", "apples", "barley"],
]

fn play(keeper: Keeper, seed: u64, days: Size) -> Inn {
  var inn = Inn.new(seed)
  for day in 0..days {
    match keeper {
      :only_water => {}
      :only_turnips => _ = play_line(edit inn, "buy 3 turnips")
      :routine => for name in shopping_lists[day % 3] { _ = play_line(edit inn, "buy {name}") }
      :careful => shop_with_care(edit inn)
    }

    top_up(edit inn)
    _ = play_line(edit inn, if inn.purse >= 5 { "heat simmer" } else { "heat embers" })
    _ = play_line(edit inn, "open")
  }

  inn
}

test "a careful keeper beats a routine, and a routine beats living on turnips or water" {
  set_time_limit(120s)
  [water, turnips, routine, careful] = Keeper.all.map(keeper => play(keeper, 1, 14)) else {
    panic("there are four keepers")
  }

  expect careful.renown > routine.renown > max(turnips.renown, water.renown)
  expect careful.purse > max(routine.purse, max(turnips.purse, water.purse))
}

table best_source(flavor: Flavor) -> Ingredient {
  :savory => :mutton
  :sweet  => :carrots
  :earthy => :mushrooms
  :sour   => :apples
  :herby  => :thyme
  :fiery  => :pepper
  :salty  => :salt
  :bitter => :turnips
}

// The stew as it would be when the guest arrives, today or tomorrow.
fn ahead(inn: Inn, guest: Guest) -> Stew {
  var trial = copy inn.pot
  if not inn.expected().has(guest) {
    _ = service.run(edit trial, :simmer, inn.expected(), host: none)
    hearth.pass_the_night(edit trial)
    trial.pour(max(30 * liter - trial.stew.weight(), 0))
  }

  for _ in hearth.dawn..guest.hour { trial.cook_for_an_hour(:simmer) }
  trial.stew
}

// The next thing to buy for one guest. What's slow to cook goes in the day before they come.
fn next_for(guest: Guest, inn: Inn) -> Ingredient? {
  wants = tastes(guest)
  stew = ahead(inn, guest)
  noticed = verdict.remarks(guest, stew)
  is_today = inn.expected().has(guest)
  is_tomorrow = road.sure_to_come(inn.seed, inn.day + 1).has(guest)
  wanted: List<(Bool, Ingredient)> = [
    (noticed.has(:needs_salt), :salt),
    (taste.level(stew, wants.loves) < verdict.strong, best_source(wants.loves)),
    (not noticed.has(:favorite(wants.favorite)), wants.favorite),
    (Int(taste.thickness(stew)) < Int(wants.thickness), :barley),
    (not noticed.has(:rich), :bones),
    (noticed.has(:nothing_to_chew), :onions),
  ]
  first = try wanted.first_where(((is_short, ingredient)) => {
    is_slow = ingredient.tender_at > 2 * (guest.hour - 6)
    is_short
      and if is_slow { not is_today and (is_tomorrow or ingredient == :bones) } else { is_today }
  })

  first.1
}

fn cook_for(edit inn: Inn, guest: Guest) {
  top_up(edit inn)
  while next_for(guest, inn) is some(wanted) {
    inn.buy(wanted, 1) catch _ { break }
  }

  _ = play_line(edit inn, if inn.purse >= 5 { "heat simmer" } else { "heat embers" })
}

test "every guest can be won by a keeper who cooks for them" {
  guest = each(Guest.all)
  var inn = Inn.new(3)
  while not inn.book.has_keepsake(guest) {
    expect inn.day < 60
    cook_for(edit inn, guest)
    _ = play_line(edit inn, "open")
  }
}

type Few = Int where 1 <= it <= 12

// Unlike a drawn Command, a drawn Move has an amount that may well fit the pot and the purse.
type Move =
  | buy(Ingredient, Few)
  | water(Few)
  | heat(Heat)
  | invite(Guest, Weekday)
  | cancel(Guest)
  | taste(Guest)
  | look
  | open
  | shut

fn Move.commands(self) -> List<Command> {
  match self {
    :buy(ingredient, lots) => [:buy(ingredient, lots)]
    :water(liters) => [:water(liters)]
    :heat(heat) => [:heat(heat)]
    :invite(host, weekday) => [:invite(host, weekday)]
    :cancel(host) => [:cancel(host)]
    :taste(guest) => [:taste_for(guest)]
    :look => [:taste, :feasts, :pot, :market, :guests, :almanac, :help]
    :open => [:open]
    :shut => [:shut]
  }
}

test "any game reads as whole lines that fit the page, and survives being saved" (
  seed: u64,
  moves: List<Move>,
) {
  var inn = Inn.new(seed)
  for order in moves.flat_map(move => move.commands()) + [:heat(:embers), :open] {
    reply = play_line(edit inn, typed_as(order))
    expect reply.ends_with("\n")
    expect reply.lines().filter(each => each.char_count() > words.page_width).is_empty()
  }

  expect json.decode_saved<Inn>(json.encode(inn)) == inn
}

test "a pot that's never refilled turns guests away, but never empties" {
  var inn = Inn.new(7)
  heat = each(Heat.all)
  var closing = ""
  for _ in 0..8 {
    _ = play_line(edit inn, if inn.purse >= 12 { "heat {heat.name}" } else { "heat embers" })
    closing = respond(edit inn, :open)
  }

  expect closing.contains("leaves hungry")
  expect inn.pot.stew.weight() >= 4 * liter
}

test "the twelfth keepsake is marked once, and the game goes on" {
  set_time_limit(120s)
  var inn = Inn.new(3), endings = 0
  for _ in 0..200 {
    guest = Guest.all.first_where(each => not inn.book.has_keepsake(each)) else :hob
    cook_for(edit inn, guest)
    endings += respond(edit inn, :open).count(regulars.full_mantel)
  }

  expect (inn.book.keepsakes(), endings) == (12, 1)
}

test "a player who has spent the wood money is told at once" {
  warning = "You can't pay 12d for today's wood. Lower the heat: embers are free.\n"
  var inn = Inn.new(7)
  expect not respond(edit inn, :heat(:boil)).contains(warning)
  expect respond(edit inn, :buy(:pepper, 2)).ends_with(warning)
  expect respond(edit inn, :taste).ends_with(warning)
  expect respond(edit inn, :taste_for(:pip)).ends_with(warning)
  expect respond(edit inn, :open) == warning
  expect respond(edit inn, :shut) == warning
  expect not respond(edit inn, :heat(:simmer)).contains("can't pay")
}

// The number in a word such as "12d." or "40d,".
fn pence(word: Str) -> Int { word.cut('d').0.to_int() else panic("it's a price") }

// The word that follows each `marker` in the text, whatever the line breaks.
fn words_after(text: Str, marker: Str) -> List<Text> {
  pieces = one_line(text).split_text(marker).map(piece => "{piece.cut(' ').0}")
  copy pieces[1..]
}

test "the price and the weight that are printed on the board are what a lot comes to" (seed: u64) {
  var inn = play(:only_water, seed, days: each(0, 2))
  board = respond(edit inn, :market).words().list().map(word => "{word}")
  for ingredient in Ingredient.all.filter(each => each != :stock) {
    at = board.find("{ingredient.label}") else panic("it's on the board")
    weight = "{board[at + 1]} {board[at + 2]}"
    price = pence(board[at + 3])

    var buyer = copy inn
    reply = respond(edit buyer, :buy(ingredient, 1))
    if price > inn.purse {
      expect reply == "That comes to {price}d, and you have {inn.purse}d.\n"
    } else {
      expect reply.starts_with(
        "In goes {weight} of {ingredient.label}, for {price}d. You have {inn.purse - price}d"
      )
      expect buyer.purse == inn.purse - price
    }
  }
}

test "the money that's printed at closing time adds up to the purse" (seed: u64) {
  var inn = Inn.new(seed)
  for day in 0..12 {
    (heat, wood) = [(Heat.embers, 0), (Heat.simmer, 5), (Heat.boil, 12)][day % 3]
    inn.set_heat(heat)
    if day % 6 == 5 { top_up(edit inn) }  // That's seldom enough for some to go short.
    if inn.purse < wood { continue }

    purse = inn.purse
    reply = respond(edit inn, :open)
    paid = words_after(reply, ": pays ").sum(word => pence(word))
    expect inn.purse == purse + paid - wood
    expect words_after(reply, "Takings: ") == ["{paid}d"]
    expect words_after(reply, ", less ") == ["{wood}d"]
    expect words_after(reply, "Purse: ") == ["{inn.purse}d."]
    expect words_after(reply, "Renown: ") == ["{inn.renown}"]
  }
}

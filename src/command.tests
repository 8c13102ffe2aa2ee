import ./helpers { one_line }

test "a purchase can be worded several ways" {
  line = each("buy 2 turnips", "buy turnips 2", "  BUY 2  Turnip ", "add 2 tur")
  expect parse(line) == :buy(:turnips, 2)
}

test "three letters tell every ingredient apart" {
  ingredient = each(Ingredient.all)
  expect parse("buy {ingredient.name[..3]}") == :buy(ingredient, 1)
}

expect parse("water 5") == :water(5)
expect parse("heat boil") == :heat(:boil)
expect parse(" \t") is none

test "a line that isn't quite clear is refused, since nothing can be undone" {
  expect parse(each("buy", "buy 3", "buy 0 salt", "buy -1 salt", "buy 1.5 salt")) fails :bad_buy
  expect parse(each("buy 2 kg barley", "buy 99999999999999999999 salt")) fails :bad_buy
  expect parse(each("buy ba", "buy 2 gravel")) fails :unknown_ingredient
  expect parse(each("water", "water 0", "water -3", "water 2 3")) fails :bad_water
  expect parse(each("heat", "heat 11")) fails :bad_heat
  expect parse(each("open sesame", "shut up", "shut 2")) fails :unknown_command
}

expect parse("pick out the turnips") fails :picking_out

test "any amount of anything is read as it was typed" (ingredient: Ingredient, count: Count) {
  expect parse("buy {count} {ingredient.name}") == :buy(ingredient, count)
  expect parse("buy {ingredient.name} {count}") == :buy(ingredient, count)
  expect parse("water {count}") == :water(count)
}

test "each word is read as its own command" {
  expect Heat.all.all(heat => parse("heat {heat.name}") == :heat(heat))
  expect [
    "open", "taste", "almanac", "guests", "market", "pot", "help", "?", "quit", "exit",
  ].filter_map(word => parse(word))
    == [:open, :taste, :almanac, :guests, :market, :pot, :help, :help, :quit, :quit]
}

// None for a line that's refused.
fn understood(line: Str) -> Command? {
  parse(line) catch _ { none }
}

// All that an ingredient may be called. Gran's stock isn't a ware, so it has no plural.
fn names_of(ingredient: Ingredient) -> List<Text> {
  name = ingredient.name
  starts = List.filled_by(name.size - 2, at => "{name[..at + 3]}")
  if ingredient == :stock { starts } else { starts + ["{name}s"] }
}

// Every line that's a move, for amounts of 1 and 12, with what it does.
fn moves() -> Map<Text, Command> {
  var all: Map<Text, Command> = Map.of_pairs([("open", :open), ("shut", :shut)])
  for heat in Heat.all {
    all["heat {heat.name}"] = :heat(heat)
    all["{heat.name}"] = :heat(heat)
  }

  for verb in ["buy", "add"] {
    for count in [1, 12] {
      all["water {count}"] = :water(count)
      all["{verb} {count} water"] = :water(count)
      all["{verb} water {count}"] = :water(count)
      for ingredient in Ingredient.all {
        for name in names_of(ingredient) {
          all["{verb} {name}"] = :buy(ingredient, 1)
          all["{verb} {count} {name}"] = :buy(ingredient, count)
          all["{verb} {name} {count}"] = :buy(ingredient, count)
        }
      }
    }
  }

  all
}

test "every way to word a move is understood, in capitals too" {
  for line, move in moves() {
    expect (line, understood(line), understood(line.upper_ascii())) == (line, move, move)
  }
}

test "a word that's only close to a ware's name is refused" {
  names = Ingredient.all.flat_map(ingredient => names_of(ingredient))
  ingredient = each(Ingredient.all)
  for size in 1..=ingredient.name.size {
    for ending in ["", "s", "ss", "es", "y"] {
      word = "{ingredient.name[..size]}{ending}"
      if not names.has(word) { expect parse("buy {word}") fails :unknown_ingredient }
    }
  }
}

test "no other line of up to four words is taken for a move" {
  vocabulary = [
    "", "buy", "add", "water", "waters", "wat", "heat", "boil", "boils", "open", "shut", "eels",
    "0", "12",
  ]
  known = moves()
  start = "{each(vocabulary)} {each(vocabulary)}"
  for third in vocabulary {
    for fourth in vocabulary {
      line = one_line("{start} {third} {fourth}")
      expect (line, understood(line)) == (line, known.get(line))
    }
  }
}

test "water with a missing or bad amount gets the same answer, however it's ordered" {
  amount = each("", "0", "-3", "1.5", "some", "2 3", "3 liters", "99999999999999999999")
  verb = each("buy", "add")
  line = each("water {amount}", "{verb} water {amount}", "{verb} {amount} water")
  expect parse(line) fails :bad_water
}

test "any guest can be invited for any weekday, in capitals too" {
  (guest, weekday) = (each(Guest.all), each(Weekday.all))
  line = "invite {guest.name} {weekday.label}"
  expect parse(each(line, line.upper_ascii())) == :invite(guest, weekday)
}

test "an invitation takes a whole name and then a whole weekday" {
  rest = each(
    "",
    "hob",
    "friday",
    "gran friday",
    "hob fri",
    "ans friday",
    "hobs friday",
    "hob fridays",
    "friday hob",
    "hob 5",
    "hob tomorrow",
    "hob on friday",
    "hob friday noon",
  )
  expect parse("invite {rest}") fails :bad_invite
}

expect parse("Feasts") == :feasts
expect parse("feasts friday") fails :unknown_command

test "a feast is canceled by its host's whole name" {
  guest = each(Guest.all)
  expect parse("Cancel {guest.name.upper_ascii()}") == :cancel(guest)
  expect parse(
    each("cancel", "cancel gran", "cancel ans", "cancel friday", "cancel hob friday")
  ) fails :bad_cancel
}

test "the stew is tasted for a guest by their whole name" {
  guest = each(Guest.all)
  expect parse("TASTE {guest.name.upper_ascii()}") == :taste_for(guest)
  expect parse(each("taste gran", "taste ans", "taste hob fen")) fails :unknown_command
}

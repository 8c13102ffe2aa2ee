import ./pot { Pot }

test "the almanac shows how cheap turnips turn" {
  expect page()
    .lines()
    .has("  turnips    4 h  earthy 5                    4 d  earthy 6, body 4, bitter 3")
}

test "a purchase says when it will be ready" {
  expect readiness(:mutton, :boil) == "At this heat, it'll be ready by noon."
  expect readiness(:mutton, :simmer) == "At this heat, it'll be ready by 5 pm."
  expect readiness(:mutton, :embers) == "At this heat, it'll be raw all day."
}

// The almanac is worked out from the tables, so this shows a change to a time or a main flavor.
test "every ware cooks and tastes as Gran wrote" {
  expect page().lines()[2..18].map(line => line.trim()).join("\n") == """
    turnips    4 h  earthy 5                    4 d  earthy 6, body 4, bitter 3
    cabbage    2 h  herby 4                     2 d  sour 4, bitter 3
    potatoes   4 h  body 3                      2 d  body 9
    carrots    4 h  sweet 7                     3 d  sweet 5, body 3
    onions     3 h  savory 2, sweet 2           2 d  savory 3, sweet 3
    apples     2 h  sour 11, sweet 2            1 d  sweet 6, sour 4, body 2
    mushrooms  2 h  earthy 7, savory 4          3 d  earthy 5, savory 4
    barley     7 h  body 6                      4 d  body 10
    beans     15 h  body 5, savory 3, earthy 2  6 d  body 11, savory 3, earthy 2
    bones     20 h  savory 7                    7 d  savory 13, body 4
    eel        2 h  savory 6                    1 d  savory 2, sour 2
    bacon      5 h  savory 9, salty 6           4 d  salty 7, savory 6
    mutton    11 h  savory 13, body 2           5 d  savory 11, body 4
    thyme      1 h  herby 15                    2 d  herby 2, bitter 2
    pepper     1 h  fiery 13                    3 d  fiery 6
    salt       1 h  salty 6                     1 h  salty 6
    """
}

test "the margin says that nights are on embers" {
  expect page().lines()[18..].join("\n") == """
    In the margin: "By day, embers take twice as long, and a boil half. Nights are
    on embers. Body is thickness: brothy from 12, hearty from 25, thick from 40,
    stodgy from 60. Everyone wants a little salt and something to chew, and nobody
    wants it bitter. A kilo of something raw will pass in a well-filled pot, but
    two won't. The more that's melted into it, the better it gets."
    """
}

// Puts some in a real pot at 6 am, and counts the hours until it has reached this stage.
fn hours_in_the_pot(ingredient: Ingredient, heat: Heat, stage: Stage) -> Int {
  var stewing = Pot.inherited(), hours = 0
  stewing.add(ingredient, 1, 1)
  while stewing.stew.batches.any(batch => batch.day == 1 and Int(batch.stage()) < Int(stage)) {
    is_open = 6 <= (6 + hours) % 24 < 22
    _ = hearth.pass_an_hour(edit stewing, if is_open { heat } else { :embers })
    hours += 1
  }

  hours
}

test "the almanac's hours are those of a real pot, and its days are within a day" {
  ware = each(Ingredient.all.filter(each => each != :stock))
  line = page().lines().first_where(each => each.starts_with("  {ware.label} ")) else panic("a row")
  cells = line.words().list()
  units = List.filled_by(cells.size, at => at).filter(at => cells[at] is "h" | "d")
  expect units.size == 2
  for which, stage in [Stage.tender, :dissolved] {
    number = cells[units[which] - 1].to_int() else panic("a unit follows a number")
    hours = hours_in_the_pot(ware, :simmer, stage)
    if cells[units[which]] == "h" {
      expect number == hours
    } else {
      expect (24 * number - hours).abs() < 24
    }
  }
}

test "a purchase is ready when it's said to be, at any heat" {
  (ingredient, heat) = (each(Ingredient.all), each(Heat.all))
  hour = 6 + hours_in_the_pot(ingredient, heat, :tender)
  outlook = if hour < 22 { "ready by {words.clock(hour)}" } else { "raw all day" }
  expect readiness(ingredient, heat) == "At this heat, it'll be {outlook}."
}

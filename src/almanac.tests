test "the almanac shows how cheap turnips turn" {
  expect page()
    .lines()
    .has("  turnips    4 h  earthy 5                    4 d  earthy 6, body 4, bitter 3")
}

test "a purchase says when it will be ready" {
  expect readiness(:mutton, :boil) == "At this heat, it'll be ready by noon."
  expect readiness(:mutton, :simmer) == "At this heat, it'll be ready by 5 pm."
  expect readiness(:mutton, :embers) == "At this heat, it'll be raw all day."
}

// The almanac is worked out from the tables, so this shows a change to a time or a main flavor.
test "every ware cooks and tastes as Gran wrote" {
  expect page().lines()[2..18].map(line => line.trim()).join("\n") == """
    turnips    4 h  earthy 5                    4 d  earthy 6, body 4, bitter 3
    cabbage    2 h  herby 4                     2 d  sour 4, bitter 3
    potatoes   4 h  body 3                      2 d  body 9
    carrots    4 h  sweet 7                     3 d  sweet 5, body 3
    onions     3 h  savory 2, sweet 2           2 d  savory 3, sweet 3
    apples     2 h  sour 11, sweet 2            1 d  sweet 6, sour 4, body 2
    mushrooms  2 h  earthy 7, savory 4          3 d  earthy 5, savory 4
    barley     7 h  body 6                      4 d  body 10
    beans     15 h  body 5, savory 3, earthy 2  6 d  body 11, savory 3, earthy 2
    bones     20 h  savory 7                    7 d  savory 13, body 4
    eel        2 h  savory 6                    1 d  savory 2, sour 2
    bacon      5 h  savory 9, salty 6           4 d  salty 7, savory 6
    mutton    11 h  savory 13, body 2           5 d  savory 11, body 4
    thyme      1 h  herby 15                    2 d  herby 2, bitter 2
    pepper     1 h  fiery 13                    3 d  fiery 6
    salt       1 h  salty 6                     1 h  salty 6
    """
}

test "the margin says that nights are on embers" {
  expect page().lines()[18..].join("\n") == """
    In the margin: "By day, embers take twice as long, and a boil half. Nights are
    on embers. Body is thickness: brothy from 12, hearty from 25, thick from 40,
    stodgy from 60. Everyone wants a little salt and something to chew, and nobody
    wants it bitter. A kilo of something raw will pass in a well-filled pot, but
    two won't. The more that's melted into it, the better it gets."
    """
}

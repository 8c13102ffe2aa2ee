test "the almanac shows how cheap turnips turn" {
  expect page()
    .lines()
    .has("  turnips    4 h  earthy 5                    4 d  earthy 6, body 4, bitter 3")
}

test "a purchase says when it will be ready" {
  expect readiness(:mutton, :boil) == "At this heat, it'll be ready by noon."
  expect readiness(:mutton, :simmer) == "At this heat, it'll be ready by 5 pm."
  expect readiness(:mutton, :embers) == "At this heat, it'll be raw all day."
}

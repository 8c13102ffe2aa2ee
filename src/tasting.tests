import ./pot { Pot }

test "the forecast warns of raw food, burning and running out" {
  var inn = Inn.new(7)
  expect page(inn).ends_with("overpowering)\n")

  inn.buy(:barley, 6)
  expect page(inn).ends_with("Too much will still be raw at 11 am.\n")

  inn.set_heat(:boil)
  expect page(inn).ends_with("It will catch and burn by 10 am. Thin it, or lower the heat.\n")

  inn.set_heat(:embers)
  while inn.pot.bowls_left() > 3 { _ = inn.open() }
  expect page(inn).ends_with("There won't be enough to go round.\n")
}

test "tomorrow's column is what the player finds tomorrow" (seed: u64) {
  var inn = Inn.new(seed)
  inn.buy(:cabbage, 3)
  forecast = page(inn).lines().first_where(line => line.starts_with("  herby")) else panic("a row")
  foretold = copy forecast.trim_chars(ascii_set(" *")).cut_last(' ').1
  _ = inn.open()
  expect foretold == "{taste.level(inn.pot.stew, :herby)}"
}

test "the forecast warns if a party will go short, though nobody is turned away" {
  var stewing = Pot.inherited()
  while stewing.bowls_left() > 4 { _ = stewing.ladle() }
  trial = service.run(edit stewing, :embers, [:brask])
  expect trial.turned_away.is_empty()
  expect warnings(trial) == ["There won't be enough to go round."]
}

test "the middle columns are the bowls that the first and last guests get" (seed: u64) {
  var inn = Inn.new(seed)
  inn.buy(:turnips, 6)
  row = page(inn).lines().first_where(line => line.starts_with("  earthy")) else panic("a row")
  foretold = row.words().filter_map(word => word.to_int())
  visits = inn.open().service.visits
  expect foretold[1..3]
    == [visits[0], visits[visits.size - 1]].map(visit => taste.level(visit.bowls[0], :earthy))
}

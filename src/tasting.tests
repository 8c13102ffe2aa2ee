import ./careless
import ./command { Command }
import ./diary { Feast }
import ./game
import ./guests { tastes }
import ./helpers { one_line }
import ./inn { inn_with }
import ./pantry { Ingredient, Stage }
import ./plain_verdict { average, level, percent, too_much }
import ./pot { Batch, Heat, Pot, gram, kilogram }

test "the forecast warns of raw food, burning and running out" {
  var inn = Inn.new(7)
  expect page(inn).ends_with("overpowering)\n")

  inn.buy(:barley, 6)
  expect page(inn).ends_with("Too much will still be raw at 11 am.\n")

  inn.set_heat(:boil)
  expect page(inn).ends_with("It will catch and burn by 10 am. Thin it, or lower the heat.\n")

  inn.set_heat(:embers)
  while inn.pot.bowls_left() > 3 { _ = inn.open() }
  expect page(inn).ends_with("There won't be enough to go round.\n")
}

test "the forecast warns if a party will go short, though nobody is turned away" {
  var stewing = Pot.inherited()
  while stewing.bowls_left() > 4 { _ = stewing.ladle() }
  trial = service.run(edit stewing, :embers, [:brask], host: none)
  expect trial.turned_away.is_empty()
  expect warnings(Inn.new(7), trial) == ["There won't be enough to go round."]
}

test "the forecast warns if a host will get their usual bowls, but not a feast's" {
  var stewing = Pot.inherited()
  while stewing.bowls_left() > 12 { _ = stewing.ladle() }
  trial = service.run(edit stewing, :embers, [:brask], host: :brask)
  expect trial.visits[0].bowls.size == 11
  expect warnings(Inn.new(7), trial) == ["There won't be enough to go round."]
}

// What's printed in one column of a chart, each cell after its row's name.
fn column(rows: [Str], at: Int) -> List<Text> {
  rows.map(line => {
    padded = line.pad_end(words.page_width)
    one_line("{padded[..12]} {padded[12 + 14 * at..26 + 14 * at]}")
  })
}

// What a column should say of this stew, with every threshold written out again.
fn true_column(sample: Sample, shows_burnt: Bool, favorite: Ingredient?) -> List<Text> {
  stew = sample.stew
  var cells: List<Text> = [sample.title]
  for flavor in Flavor.all {
    found = level(stew, flavor)
    mark = if found >= too_much(flavor) {
      " ***"
    } else if found >= 30 {
      " **"
    } else if found >= 15 {
      " *"
    } else {
      ""
    }

    cells.push("{flavor.name} {found}{mark}")
  }

  if shows_burnt { cells.push("burnt {burnt_level(stew)}") }

  body = average(stew, batch => taste.character(batch.ingredient, batch.stage()).body)
  steps = [12, 25, 40, 60].count(from => body >= from)
  cells.push("body {["watery", "brothy", "hearty", "thick", "stodgy"][steps]} {body}")
  cells.push("raw {percent(stew, :raw, Ingredient.all)}%")
  cells.push("tender {percent(stew, :tender, Ingredient.all)}%")
  if favorite is some(ware) { cells.push("{ware.name} {percent(stew, :tender, [ware])}%") }
  cells
}

fn burnt_level(stew: Stew) -> Int { average(stew, batch => 4 * batch.scorched) }

fn expect_chart_of(rows: [Str], samples: [Sample], favorite: Ingredient? = none) {
  shows_burnt = samples.any(sample => burnt_level(sample.stew) > 0)
  for at, sample in samples {
    expect column(rows, at) == true_column(sample, shows_burnt, favorite)
  }

  expect rows.all(line => line.size <= 12 + 14 * samples.size)
}

test "every figure and mark in the forecast is true of the day that's then played" (seed: u64) {
  set_time_limit(120s)
  for before in careless.mornings(seed) {
    var inn = copy before
    visits = inn.open().service.visits
    served =
      visits.map(visit => Sample { title: words.clock(visit.guest.hour), stew: visit.bowls[0] })

    var samples: List<Sample> = [Sample { title: "now", stew: before.pot.stew }]
    samples.extend(served.first_items(1))
    if served.size > 1 { samples.extend(served.last_items(1)) }
    samples.push(Sample { title: "tomorrow", stew: inn.pot.stew })

    forecast = page(before)
    above_the_key = forecast.cut_text("  (* noticeable, ** strong, *** overpowering)").0
    expect_chart_of(above_the_key.lines()[1..], samples)
  }
}

// A game seldom lands right on a threshold, so this tries every level up to the highest.
test "each flavor gets its marks at exactly their levels" {
  (flavor, ingredient, stage) = each(
    (Flavor.savory, Ingredient.bacon, Stage.tender),
    (Flavor.sweet, Ingredient.carrots, Stage.tender),
    (Flavor.earthy, Ingredient.mushrooms, Stage.tender),
    (Flavor.sour, Ingredient.apples, Stage.tender),
    (Flavor.herby, Ingredient.thyme, Stage.tender),
    (Flavor.fiery, Ingredient.pepper, Stage.tender),
    (Flavor.salty, Ingredient.salt, Stage.dissolved),
    (Flavor.bitter, Ingredient.pepper, Stage.dissolved),
  )
  cooked = if stage == :tender { ingredient.tender_at } else { ingredient.dissolved_at }
  for wanted in 0..=101 {
    amount = (wanted * kilogram).ceil_div(taste.character(ingredient, stage).strength(flavor))
    stew = Stew {
      water: kilogram - amount,
      batches: [Batch { ingredient, day: 1, amount, cooked }],
    }

    expect level(stew, flavor) == wanted

    samples = [Sample { title: "now", stew }]
    expect_chart_of(chart(samples).lines(), samples)
  }
}

test "the faintest burn in any one column brings out the burnt row" {
  burnt_at = each(0..4)
  samples = List.filled_by(4, at => {
    scorched = if at == burnt_at { 1 } else { 0 }
    batch = Batch { ingredient: :stock, day: 0, amount: 250 * gram, scorched }
    Sample { title: "now", stew: Stew { water: 750 * gram, batches: [batch] } }
  })

  expect burnt_level(samples[burnt_at].stew) == 1
  expect_chart_of(chart(samples).lines(), samples)
}

// The hour that `shut` reports, if it's allowed and the stew burns.
fn burn_on_shutting(take inn: Inn) -> Size? {
  closed = inn.shut() catch _ { return none }
  closed.service.caught_at
}

// What the player should have been warned of, going by what happened.
fn due_warnings(inn: Inn, day: Service) -> List<Text> {
  var due = List<Text>()
  if day.caught_at is some(hour) {
    due.push("It will catch and burn by {words.clock(hour)}. Thin it, or lower the heat.")
  }

  if raw_hours(day).max() is some(hour) {
    due.push("Too much will still be raw at {words.clock(hour)}.")
  }

  wanted = inn.expected().sum(guest => careless.bowls_for(inn, guest))
  if day.visits.sum(visit => visit.bowls.size) < wanted {
    due.push("There won't be enough to go round.")
  }

  if day.caught_at is none and burn_on_shutting(inn) is some(hour) {
    due.push("If you shut, it will catch and burn by {words.clock(hour)}.")
  }

  due
}

fn raw_hours(day: Service) -> List<Size> {
  day.visits
    .filter(visit => percent(visit.bowls[0], :raw, Ingredient.all) >= 5)
    .map(visit => visit.guest.hour)
}

test "the forecast warns of just what then happens, and names the last raw bowl" (seed: u64) {
  set_time_limit(120s)
  for before in careless.mornings(seed) + careless.low_mornings(seed) {
    var inn = copy before
    day = inn.open().service
    forecast = page(before)
    below_the_key = forecast.cut_text("overpowering)\n").1 else panic("the key is always there")
    expect below_the_key.lines().map(line => "{line}") == due_warnings(before, day)
  }
}

fn worst_burn(inn: Inn) -> Size {
  inn.pot.stew.batches.map(batch => batch.scorched).max() else panic("Gran's stock is always there")
}

test "if tasting says nothing of burning, no way of passing the day burns the stew" (seed: u64) {
  set_time_limit(120s)
  for before in careless.low_mornings(seed) {
    forecast = if before.day % 2 == 0 { page(before) } else { page(before, before.expected()[0]) }
    if forecast.contains("catch and burn") { continue }
    for way in [Command.open, Command.shut] {
      var inn = copy before
      expect not game.respond(edit inn, way).contains("burning")
      expect worst_burn(inn) <= worst_burn(before)
    }
  }
}

test "a guest's own forecast shows the bowl that they then get, if any" (seed: u64) {
  set_time_limit(120s)
  for before in careless.mornings(seed)
      .filter(inn => inn.day % 4 == 0 or inn.host_on(inn.day) is not none) {
    var inn = copy before
    day = inn.open().service
    for guest in before.expected() {
      var samples: List<Sample> = [Sample { title: "now", stew: before.pot.stew }]
      if day.visits.first_where(each => each.guest == guest) is some(visit) {
        samples.push(Sample { title: words.clock(guest.hour), stew: visit.bowls[0] })
      }

      samples.push(Sample { title: "tomorrow", stew: inn.pot.stew })
      forecast = page(before, guest)
      (above, below) = forecast.cut_text("  (* noticeable, ** strong, *** overpowering)\n")
      expect above.lines()[0] == "You taste it, and think ahead to {guest.label}."

      // A favorite is a secret until its guest has been served.
      favorite = if before.book.entries.has(guest) { some(tastes(guest).favorite) } else { none }
      expect_chart_of(above.lines()[1..], samples, favorite)
      var due = due_warnings(before, day)
      if favorite is some(ware) {
        due.insert(0, "  (tender {ware.name} must make up 3% to count as a favorite)")
      }

      expect (below else panic("the key is always there")).lines().map(line => "{line}") == due
    }
  }
}

// Gran's pot on the day of a feast for this guest, who is therefore known and on the road.
fn inn_awaiting(guest: Guest) -> Inn {
  inn_with(purse: 200, served: [(guest, 0)], feasts: [Feast { host: guest, day: 1, paid: 30 }])
}

test "the favorite's row shows 3% or more just when it counts in the verdict" {
  guest = each(Guest.all)
  favorite = tastes(guest).favorite
  var seen = Set<Bool>()
  for heat in Heat.all {
    for lots in 0..=2 {
      for liters in 1..=10 {
        var inn = inn_awaiting(guest)
        inn.set_heat(heat)
        inn.add_water(liters)
        if lots > 0 { inn.buy(favorite, lots) }
        forecast = page(inn, guest)
        rows = forecast.lines().filter(line => line.starts_with("  {favorite.name} "))
        expect rows.size == 1

        shown = rows[0].words().list()[2].trim_suffix("%").to_int() else panic("it's a percentage")
        visits = inn.open().service.visits
        visit = visits.first_where(each => each.guest == guest) else panic("there's enough for all")
        counts = verdict.remarks(guest, visit.bowls[0]).has(:favorite(favorite))
        expect (shown >= 3) == counts
        seen.add(counts)
      }
    }
  }

  expect seen.size == 2
}

// Without these, the tests of careless inns could pass and show little.
test "careless inns meet every kind of day that the forecast has to tell of" {
  days = [u64(1), 2, 3].flat_map(seed => careless.mornings(seed)).map(before => {
    var inn = copy before
    inn.open().service
  })

  expect [0, 1, 2, 3].all(parties => days.any(day => day.visits.size == parties))
  expect days.any(day => day.caught_at is not none)
  expect days.any(day => day.turned_away.is_empty() and day.caught_at is none)
  expect days.any(day => 1 < Set.of(raw_hours(day)).size and raw_hours(day).size < day.visits.size)
}

test "these inns burn only when opened, only when shut, both ways and neither" {
  var seen = Set<(Bool, Bool)>()
  for before in [u64(1), 2, 3].flat_map(
    seed => careless.mornings(seed) + careless.low_mornings(seed)
  ) {
    var inn = copy before
    if inn.host_on(inn.day) is not none { continue }
    seen.add((inn.open().service.caught_at is not none, burn_on_shutting(before) is not none))
  }

  expect seen.size == 4
}

// Only about one day in seven has a feast, so this takes more inns.
test "careless inns serve some feasts in full, some in part and some not at all" {
  var seen = Set<(Bool, Bool)>()
  for seed in 1..=10 {
    for before in careless.mornings(u64(seed)) {
      var inn = copy before
      day = inn.open().service
      host = day.host else continue
      got = day.visits.sum(visit => if visit.guest == host { visit.bowls.size } else { 0 })
      seen.add((got > 0, got == 3 * host.bowls))
    }
  }

  expect seen == Set.of([(true, true), (true, false), (false, false)])
}

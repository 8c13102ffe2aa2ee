import random
import ./helpers { one_line }
import ./pot { Heat, Pot, gram, kilogram, liter }
import ./service { Service }
import ./taste

test "the survivors are listed by ingredient and stage, with the oldest day" {
  stew = Stew {
    water: 20 * liter,
    batches: [
      Batch { ingredient: :stock, day: 0, amount: 40, cooked: 2 },
      Batch { ingredient: :turnips, day: 1, amount: 700 * gram, cooked: 150 },
      Batch { ingredient: :turnips, day: 6, amount: kilogram, cooked: 80 },
      Batch { ingredient: :turnips, day: 7, amount: 500 * gram, cooked: 40 },
    ],
  }

  expect survivors(stew).lines().map(line => one_line(line)) == [
    "raw tender dissolved oldest from",
    "turnips - 1.5 kg 700 g day 1",
    "Gran's stock - - a trace Gran's day",
    "in 20.0 L of water",
  ]
}

test "what has been served to the last milligram isn't a survivor, or the oldest" {
  finished = [Ingredient.eel, :turnips].map(ingredient => Batch { ingredient, day: 1, amount: 0 })
  left: List<Batch> = [Batch { ingredient: :turnips, day: 6, amount: kilogram }]
  expect survivors(Stew { water: liter, batches: finished + left })
    == survivors(Stew { water: liter, batches: left })
}

// There are few days, and amounts near a gram, so that a day's purchases often add up to one.
type EarlyDay = Int where 0 <= it <= 3

table Crumb | amount: Size {
  gone      | 0
  speck     | 1
  half      | 500
  nearly    | 999
  whole     | 1000
}

data Purchase { is_eel: Bool, day: EarlyDay, crumb: Crumb, is_cooked: Bool }

test "each row is dated by the oldest day with a gram left, or else with any" (
  purchases: List<Purchase>,
) {
  batches = purchases.map(purchase => Batch {
    ingredient: if purchase.is_eel { :eel } else { :salt },
    day: purchase.day,
    amount: purchase.crumb.amount,
    cooked: if purchase.is_cooked { 3 } else { 0 },
  })

  rows = survivors(Stew { water: liter, batches }).lines().map(line => "{line.trim()}")
  for ingredient in [Ingredient.eel, :salt] {
    left = List.filled_by(4, day => {
      batches
        .filter(each => each.ingredient == ingredient and each.day == day)
        .sum(each => each.amount)
    })

    row = rows.first_where(each => each.starts_with(ingredient.label))
    oldest = left.find_where(amount => amount >= 1000) else left.find_where(amount => amount > 0)
    expect (row is none) == (oldest is none)
    if row is some(text) and oldest is some(day) {
      expect text.ends_with(["Gran's day", "day 1", "day 2", "day 3"][day])
    }
  }
}

test "the day closes with each guest's comment, the takings and the survivors" (seed: u64) {
  var inn = Inn.new(seed)
  evening = inn.open()
  text = one_line(page(evening, inn))
  for turn, visit in evening.service.visits {
    expect text.contains(comments.comment(visit.guest, visit.bowls[0], 1, turn))
  }

  expect text.contains("Takings: {inn.purse - 35}d")
  expect page(evening, inn).ends_with(survivors(evening.left))
}

test "a burnt pot, a hungry guest and a keepsake are all reported" {
  var inn = Inn.new(7)
  service = Service { turned_away: [:fen], caught_at: 15 }
  text = page(Evening { ..inn.open(), service, keepsakes_from: [:pip] }, inn)
  expect text.contains("At 3 pm you smell burning.")
  expect text.contains("9 pm: Fen the fiddler leaves hungry.")
  expect text.contains("leaves a very good feather")
  expect not text.contains(regulars.full_mantel)
}

test "a party that goes short is reported by its first bowl, and pays for what it had" {
  var stewing = Pot.inherited()
  bowls: List<Stew> = [Stew { water: 400 * gram, batches: [] }, stewing.ladle()]
  expect visit_note(Visit { guest: :brask, bowls }, none, 1, 0) == """
    5 pm: Sergeant Brask, with four recruits
        "Did the stew only pass by this water? It's so thin I can see the bottom
        of the bowl. I've been besieged, and ate better."
        DISGUSTED: pays 2d for only 2 of 5 bowls.

    """
}

test "a host is at the head of a feast, and goes short of the feast's bowls" {
  visit = Visit { guest: :brask, bowls: List.filled(9, Stew { water: 400 * gram, batches: [] }) }
  expect visit_note(visit, :brask, 1, 0) == """
    5 pm: Sergeant Brask, at the head of a feast
        "Did the stew only pass by this water? It's so thin I can see the bottom
        of the bowl. I've been besieged, and ate better."
        DISGUSTED: pays 9d for only 9 of 15 bowls.

    """
}

test "a thin stew that burns because it's dry isn't called too thick" {
  var inn = Inn.new(7)
  for heat in [Heat.simmer, :boil, :boil] {
    inn.set_heat(heat)
    _ = inn.open()
  }

  inn.buy(:turnips, 14)
  inn.set_heat(:simmer)
  expect taste.thickness(inn.pot.stew) == :brothy

  text = page(inn.open(), inn)
  expect text.contains("At 6 am you smell burning.")
  expect not text.contains("too thick")
}

// Only a burn at dawn is looked at, since that's the stew that the player has just tasted.
test "whatever reason is given for a burn is true of the stew" {
  var rng = random.new(1), seen = Set<(Bool, Bool)>()
  for seed in 0..60 {
    var inn = Inn.new(u64(seed))
    for _ in 0..rng.between(2, 4) {
      inn.set_heat(if inn.purse < 24 { :embers } else { Heat.all[rng.between(1, 2)] })
      _ = inn.open()
    }

    inn.buy(:turnips, rng.between(1, 16)) catch _ {}
    inn.set_heat(if inn.purse < 12 { :embers } else { Heat.all[rng.between(1, 2)] })

    is_dry = inn.pot.stew.water == 0
    is_too_thick = taste.body(inn.pot.stew) >= if inn.heat == :boil { 40 } else { 60 }
    text = one_line(page(inn.open(), inn))
    after = text.cut_text("At 6 am you smell burning.").1 else continue
    reason = after.cut('.').0
    expect is_too_thick or not reason.contains("thick")
    expect is_dry or not reason.contains("dry")
    seen.add((is_dry, is_too_thick))
  }

  expect seen == Set.of([(true, false), (false, true), (true, true)])
}

import random
import ./guests { tastes }
import ./pantry { Ingredient }
import ./pot { gram }

test "a batch is named for the day that it went in" {
  turnips = Batch { ingredient: :turnips, day: 1, amount: gram }
  expect [1, 2, 7, 8, 15].map(today => batch_name(turnips, today)) == [
    "this morning's turnips",
    "yesterday's turnips",
    "Monday's turnips",
    "last week's turnips",
    "the old turnips from day 1",
  ]
  expect batch_name(Batch { ..turnips, day: 0 }, 1) == "your gran's turnips"
}

test "a guest says what's in the bowl, and where it came from" {
  bowl = Stew {
    water: 298 * gram,
    batches: [
      Batch { ingredient: :turnips, day: 1, amount: 100 * gram, cooked: 150 },
      Batch { ingredient: :salt, day: 8, amount: 2 * gram, cooked: 2 },
    ],
  }

  expect comment(:odile, bowl, 8, 0)
    == "I can't abide earthy food, and this reeks of last week's turnips. Something's turned "
      + "bitter. I'd say last week's turnips. Have the carriage brought round."
}

// What's spoken is picked from what was noticed, so the reason for the verdict could go unsaid.
test "an unhappy guest says why, and so does a happy one" (
  guest: Guest,
  parts: List<(Ingredient, u8, u8)>,
) {
  batches = parts.map(((ingredient, grams, cooked)) => {
    Batch { ingredient, day: 1, amount: Int(grams) * gram, cooked }
  })

  bowl = Stew { water: 300 * gram, batches }
  spoken = spoken_remarks(guest, bowl)
  match verdict.judge(guest, bowl) {
    :disgusted | :unimpressed => expect spoken.any(remark => points(remark) < 0)
    :content => {}
    :pleased | :delighted => expect spoken.any(remark => points(remark) > 0)
  }

  expect comment(guest, bowl, 1, 0).ends_with(parting(guest, verdict.judge(guest, bowl)))
}

test "a guest blames the day that put most in, even if it was bought a lot at a time" {
  mondays = Batch { ingredient: :turnips, day: 1, amount: 20 * gram, cooked: 48 }
  todays = Batch { ingredient: :turnips, day: 2, amount: 12 * gram, cooked: 8 }
  bowl = Stew { water: 320 * gram, batches: [mondays] + List.filled(5, todays) }
  expect source(bowl, :earthy, 2) == "this morning's turnips"
}

// Purchases of a few ingredients over four days, so that many share an ingredient and a day.
fn random_bowl(edit rng: random.Rng) -> Stew {
  wares = rng.sample(Ingredient.all, rng.between(1, 5))
  batches = List.filled_by(rng.between(1, 16), _ => {
    ingredient = wares[rng.below(wares.size)]
    cooked = [0, ingredient.tender_at, ingredient.dissolved_at][rng.below(3)]
    amount = rng.between(1, 20 * gram)
    Batch { ingredient, day: rng.between(1, 4), amount, cooked, scorched: rng.below(2) * 20 }
  })

  Stew { water: 400 * gram - batches.sum(batch => batch.amount), batches }
}

fn given(bowl: Stew, flavor: Flavor, is_counted: fn(Batch) -> Bool) -> Int {
  bowl.batches
    .filter(batch => is_counted(batch))
    .sum(batch => batch.amount * taste.character(batch.ingredient, batch.stage()).strength(flavor))
}

test "a flavor is put down to the ingredient, and then the day, that gave most" (seed: u64) {
  var rng = random.new(seed)
  bowl = random_bowl(edit rng)
  for flavor in Flavor.all.filter(each => given(bowl, each, _ => true) > 0) {
    named = taste.main_source(bowl, flavor) else panic("something gave it")
    for other in bowl.batches {
      expect given(bowl, flavor, batch => batch.ingredient == named.ingredient)
        >= given(bowl, flavor, batch => batch.ingredient == other.ingredient)
      expect given(bowl, flavor, b => b.ingredient == named.ingredient and b.day == named.day)
        >= given(bowl, flavor, b => b.ingredient == named.ingredient and b.day == other.day)
    }
  }
}

test "a guest can't tell whether something was bought at once or in two lots" (seed: u64) {
  var rng = random.new(seed)
  bowl = random_bowl(edit rng)
  in_lots = bowl.batches.flat_map(batch => {
    part = rng.between(0, batch.amount)
    [Batch { ..batch, amount: part }, Batch { ..batch, amount: batch.amount - part }]
  })

  for guest in Guest.all {
    expect comment(guest, Stew { ..bowl, batches: in_lots }, 4, 0) == comment(guest, bowl, 4, 0)
  }
}

test "a guest who has just praised the tender carrots doesn't say that there were no pieces" {
  bowl = Stew {
    water: 312 * gram,
    batches: [
      Batch { ingredient: :carrots, day: 1, amount: 16 * gram, cooked: 8 },
      Batch { ingredient: :carrots, day: 0, amount: 60 * gram, cooked: 130 },
      Batch { ingredient: :barley, day: 0, amount: 10 * gram, cooked: 170 },
      Batch { ingredient: :salt, day: 1, amount: 2 * gram, cooked: 2 },
    ],
  }

  expect spoken_remarks(:pip, bowl) == [:loved(:sweet), :favorite(:carrots), :nothing_to_chew]
  said = comment(:pip, bowl, 2, turn: each(0, 1))
  expect not said.contains("nothing in it") and not said.contains("no pieces")
}

fn denies_outright(speech: Str) -> Bool {
  words = speech.lower_ascii().split_in(ascii_set(" .,!?")).map(word => "{word}")
  words.any(word => word == "no" or word == "none" or word == "nothing" or word == "anything")
}

// For a remark that something is lacking or drowned out, whether the bowl really has none of it.
fn has_none(bowl: Stew, remark: Remark) -> Bool? {
  tasted = Flavor.all.filter(flavor => taste.level(bowl, flavor) >= verdict.noticeable)
  match remark {
    :nothing_to_chew => bowl.batches.all(batch => batch.stage() == :dissolved)
    :needs_salt => taste.level(bowl, :salty) == 0
    :missed(flavor) => taste.level(bowl, flavor) == 0
    :bland => tasted.is_empty() and not verdict.is_burnt(bowl)
    :too_much(flavor) => tasted == [flavor] and not verdict.is_burnt(bowl)
    else => none
  }
}

test "a guest only says that there's none of something if there's none" {
  var rng = random.new(1), untrue = Set<Text>()
  for _ in 0..200 {
    bowl = random_bowl(edit rng)
    for remark in verdict.remarks(Guest.all[rng.below(Guest.all.size)], bowl) {
      if has_none(bowl, remark) == false {
        untrue.extend(phrasings(remark, [remark], bowl, 4).filter(way => denies_outright(way)))
      }
    }
  }

  expect untrue.keys() == []
}

// A disgusted guest praises nothing, so the rest of the bowl has to be decent.
const sound_broth: List<Batch> = [
  Batch { ingredient: :stock, day: 0, amount: 100 * gram, cooked: 2 },
  Batch { ingredient: :salt, day: 0, amount: 1500, cooked: 2 },
  Batch { ingredient: :onions, day: 0, amount: 30 * gram, cooked: 90 },
  Batch { ingredient: :barley, day: 0, amount: 12 * gram, cooked: 170 },
]

// Some of the guest's favorite is tender, and some of it or of the bones may be raw. The days are
// in no order, and there are so few amounts that they often tie.
fn half_cooked_bowl(guest: Guest, edit rng: random.Rng) -> Stew {
  favorite = tastes(guest).favorite
  batches = sound_broth + List.filled_by(rng.between(2, 9), _ => {
    ingredient = if rng.below(4) == 0 { Ingredient.bones } else { favorite }
    cooked = if rng.below(3) == 0 { ingredient.tender_at } else { 0 }
    amount = rng.between(0, 2) * 10 * gram
    Batch { ingredient, day: [0, 1, 12, 15, 16][rng.below(5)], amount, cooked }
  })

  Stew { water: 400 * gram - batches.sum(batch => batch.amount), batches }
}

// What it's called on day 16. The days are tried oldest first, and a later one has to have more.
fn name_of_rawest(bowl: Stew, ingredient: Ingredient) -> Text {
  ware = ingredient.name
  raw = bowl.batches.filter(batch => batch.ingredient == ingredient and batch.cooked == 0)
  var most = 0, found = ""
  for (day, name) in [
    (0, "your gran's {ware}"),
    (1, "the old {ware} from day 1"),
    (12, "Friday's {ware}"),
    (15, "yesterday's {ware}"),
    (16, "this morning's {ware}"),
  ] {
    amount = raw.sum(batch => if batch.day == day { batch.amount } else { 0 })
    if amount > most {
      most = amount
      found = name
    }
  }

  found
}

test "what's praised is never called raw without its day, and nothing else is given one" {
  var rng = random.new(1), seen = Set<(Bool, Bool)>(), dated = Set<Guest>()
  for turn in 0..3600 {
    guest = Guest.all[rng.below(Guest.all.size)]
    favorite = tastes(guest).favorite
    bowl = half_cooked_bowl(guest, edit rng)
    said = comment(guest, bowl, 16, turn)
    praises = said.contains("Ah, {favorite.name},") or said.contains("Tender {favorite.name}!")
    raw = verdict.remarks(guest, bowl).filter_map(remark => match remark {
      :raw(ingredient) => some(ingredient)
      else => none
    })

    ingredient = raw.first() else continue
    is_dated = praises and ingredient == favorite
    expect said.count("raw") == 1
    if is_dated {
      expect said.contains("But you can't serve {name_of_rawest(bowl, favorite)} raw like this!")
      dated.add(guest)
    } else {
      expect said.contains("I've just bitten into raw {ingredient.name}!")
        or said.contains("You can't serve {ingredient.name} raw like this!")
    }

    seen.add((praises, ingredient == favorite))
  }

  expect seen.size == 4 and dated.size == Guest.all.size
}

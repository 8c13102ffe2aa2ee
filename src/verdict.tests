import random
import ./pantry { Stage }
import ./plain_verdict
import ./pot { Batch, bowl_size, gram }

// A bowl with these grams of each ingredient at each stage, made up with water.
fn bowl_of(parts: [(Ingredient, Stage, Int)]) -> Stew {
  batches = parts.map(((ingredient, stage, grams)) => {
    cooked = match stage {
      :raw => 0
      :tender => ingredient.tender_at
      :dissolved => ingredient.dissolved_at
    }

    Batch { ingredient, day: 1, amount: grams * gram, cooked }
  })

  Stew { water: bowl_size - batches.sum(batch => batch.amount), batches }
}

fn sweet_bowl(carrots: Stage) -> Stew {
  bowl_of([
    (:carrots, carrots, 70),
    (:mutton, :tender, 35),
    (:barley, :tender, 20),
    (:salt, :dissolved, 2),
  ])
}

test "one bowl gets different verdicts from guests of different tastes" {
  bowl = sweet_bowl(:tender)
  expect remarks(:pip, bowl) == [:loved(:sweet), :favorite(:carrots), :right_thickness, :rich]
  expect judge(:pip, bowl) == :delighted
  expect remarks(:marl, bowl) == [:missed(:sour), :hated(:sweet), :right_thickness, :rich]
  expect judge(:marl, bowl) == :unimpressed
}

test "a favorite only counts while it's tender" {
  expect not remarks(:pip, sweet_bowl(each(:raw, :dissolved))).has(:favorite(:carrots))
}

test "hot water disgusts everyone" { expect judge(each(Guest.all), bowl_of([])) == :disgusted }

test "everyone notices a bowl's plain faults" {
  expect common_remarks(sweet_bowl(:raw)) == [:raw(:carrots), :rich]
  expect common_remarks(bowl_of([])) == [:bland, :needs_salt, :nothing_to_chew]
  expect common_remarks(bowl_of([(:salt, :dissolved, 6), (:potatoes, :tender, 40)]))
    == [:too_much(:salty)]
  expect common_remarks(bowl_of([(:salt, :dissolved, 2), (:turnips, :dissolved, 80)]))
    == [:bitter, :nothing_to_chew]

  var scorched = sweet_bowl(:tender)
  for edit batch in scorched.batches { batch.scorched = 8 }
  expect common_remarks(scorched) == [:burnt, :rich]
}

test "six things that have melted into the broth give it depth" {
  melted = Ingredient.all.map(ingredient => (ingredient, Stage.dissolved, 4))
  expect not common_remarks(bowl_of(melted[..5])).has(:deep)
  expect common_remarks(bowl_of(melted[..6])).has(:deep)
}

test "the day that something went in makes no difference" (guest: Guest, day: Size) {
  var bowl = sweet_bowl(:tender)
  for edit batch in bowl.batches { batch.day = day }
  expect remarks(guest, bowl) == remarks(guest, sweet_bowl(:tender))
}

test "raw meat spoils a bowl that would have delighted" {
  var bowl = sweet_bowl(:tender)
  bowl.water -= 20 * gram
  bowl.batches.push(Batch { ingredient: :mutton, day: 2, amount: 20 * gram })
  expect judge(:pip, bowl) == :unimpressed
}

fn expect_plain_verdict(guest: Guest, bowl: Stew) {
  plain = plain_verdict.scored_remarks(guest, bowl)
  expect remarks(guest, bowl).map(remark => (remark, points(remark))) == plain
  expect judge(guest, bowl) == plain_verdict.verdict_of(plain)
}

// A gram at a time, this lands on both sides of every threshold.
test "a bowl of any strength is judged as the plain version judges it" {
  set_time_limit(120s)
  (ingredient, stage, guest) = each(
    (Ingredient.carrots, Stage.tender, Guest.pip),
    (Ingredient.carrots, Stage.tender, Guest.marl),
    (Ingredient.turnips, Stage.dissolved, Guest.anselm),
    (Ingredient.turnips, Stage.raw, Guest.odile),
    (Ingredient.potatoes, Stage.dissolved, Guest.hob),
    (Ingredient.bacon, Stage.dissolved, Guest.wren),
    (Ingredient.mutton, Stage.tender, Guest.brask),
  )
  for grams in 0..=200 {
    expect_plain_verdict(guest, bowl_of([(ingredient, stage, grams)]))
  }
}

// The amounts are near what's found in play, so that every verdict comes up.
fn random_bowl(edit rng: random.Rng) -> Stew {
  parts = rng.sample(Ingredient.all, rng.between(3, 9)).map(ingredient => {
    stage: Stage = if rng.below(12) == 0 {
      :raw
    } else if rng.below(2) == 0 {
      :tender
    } else {
      :dissolved
    }

    (ingredient, stage, rng.between(1, if ingredient is :thyme | :pepper | :salt { 3 } else { 40 }))
  })

  var bowl = bowl_of(parts)
  for edit batch in bowl.batches {
    batch.scorched = if rng.below(3) == 0 { rng.below(12) } else { 0 }
  }

  bowl
}

test "any bowl is judged as the plain version judges it" (seed: u64) {
  var rng = random.new(seed)
  bowl = random_bowl(edit rng)
  for guest in Guest.all { expect_plain_verdict(guest, bowl) }
}

test "a fixed run of bowls meets every verdict, and agrees with the plain version" {
  set_time_limit(120s)
  var rng = random.new(1), seen = Set<Verdict>()
  for _ in 0..150 {
    bowl = random_bowl(edit rng)
    for guest in Guest.all {
      expect_plain_verdict(guest, bowl)
      seen.add(judge(guest, bowl))
    }
  }

  expect seen == Set.of(Verdict.all)
}

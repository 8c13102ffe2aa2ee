// A plain version of how a bowl is judged, for other tests to compare with. It shares only the
// tables of ingredients and tastes with the real one, and every number is written out again.
import ./guests { Guest, tastes }
import ./pantry { Ingredient, Stage }
import ./pot { Batch, Stew }
import ./taste { Flavor, character }
import ./verdict { Remark, Verdict }

// The average by weight, in which water counts as 0.
pub fn average(bowl: Stew, value: fn(Batch) -> Int) -> Int {
  var total = 0, weight = Int(bowl.water)
  for batch in bowl.batches {
    total += batch.amount * value(batch)
    weight += batch.amount
  }

  total / weight
}

pub fn level(bowl: Stew, flavor: Flavor) -> Int {
  average(bowl, batch => character(batch.ingredient, batch.stage()).strength(flavor))
}

pub fn percent(bowl: Stew, stage: Stage, ingredients: [Ingredient]) -> Int {
  average(bowl, batch => if batch.stage() == stage and ingredients.has(batch.ingredient) {
    100
  } else {
    0
  })
}

pub fn too_much(flavor: Flavor) -> Int {
  if flavor == :salty { 45 } else if flavor == :savory { 100 } else { 70 }
}

fn rawest(bowl: Stew) -> Ingredient {
  raw = bowl.batches.filter(batch => batch.stage() == :raw)
  most = Ingredient.all.max_by(
    each => raw.filter(batch => batch.ingredient == each).sum(batch => batch.amount)
  )
  most else panic("there are ingredients")
}

// What the guest notices, with the points for each.
pub fn scored_remarks(guest: Guest, bowl: Stew) -> List<(Remark, Int)> {
  wants = tastes(guest)
  love = level(bowl, wants.loves)
  hate = level(bowl, wants.hates)
  body = average(bowl, batch => character(batch.ingredient, batch.stage()).body)
  too_thick_by = [12, 25, 40, 60].count(from => body >= from) - Int(wants.thickness)
  levels = Flavor.all.map(flavor => level(bowl, flavor))

  var rules: List<(Bool, Remark, Int)> = [
    (love < 15, :missed(wants.loves), -1),
    (15 <= love < 30, :liked(wants.loves), 1),
    (30 <= love < too_much(wants.loves), :loved(wants.loves), 3),
    (15 <= hate < 30, :disliked(wants.hates), -1),
    (30 <= hate, :hated(wants.hates), -3),
    (percent(bowl, :tender, [wants.favorite]) >= 3, :favorite(wants.favorite), 2),
    (too_thick_by == 0, :right_thickness, 1),
    (too_thick_by <= -2, :too_thin, -2),
    (too_thick_by >= 2, :too_thick, -2),
    (average(bowl, batch => 4 * batch.scorched) >= 10, :burnt, -4),
    (percent(bowl, :raw, Ingredient.all) >= 5, :raw(rawest(bowl)), -4),
  ]
  for at, flavor in Flavor.all {
    rules.push((levels[at] >= too_much(flavor), :too_much(flavor), -3))
  }

  rules.append([
    (levels.sum() < 50 and levels.all(each => each < 30), :bland, -3),
    (level(bowl, :bitter) >= 15, :bitter, -2),
    (level(bowl, :salty) < 10, :needs_salt, -1),
    (percent(bowl, :tender, Ingredient.all) < 6, :nothing_to_chew, -1),
    (level(bowl, :savory) >= 30, :rich, 1),
    (Ingredient.all.count(each => percent(bowl, :dissolved, [each]) >= 1) >= 6, :deep, 1),
  ])

  rules.filter(rule => rule.0).map(rule => (rule.1, rule.2))
}

pub fn verdict_of(remarks: [(Remark, Int)]) -> Verdict {
  score = remarks.sum(remark => remark.1)
  is_spoiled = remarks.any(remark => remark.0 is :burnt | :raw(_))
  Verdict.all[min([-3, 0, 3, 6].count(from => score >= from), if is_spoiled { 1 } else { 4 })]
}

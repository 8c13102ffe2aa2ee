// Inns that are kept at random, so that they burn, run dry and serve raw food.
import random
import ./inn { Inn }
import ./pantry { Ingredient }
import ./pot { Heat }

// A morning's work, after which the inn can always open.
pub fn prepare(edit inn: Inn, edit rng: random.Rng) {
  for ingredient in rng.sample(Ingredient.all, 2) {
    inn.buy(ingredient, rng.between(1, 3)) catch _ {}
  }

  if rng.below(3) > 0 {
    inn.add_water(rng.between(1, 16)) catch _ {}
  }

  inn.set_heat(if inn.purse < 12 { :embers } else { Heat.all[rng.below(3)] })
}

// The inn just before it opens, on each of forty days.
pub fn mornings(seed: u64) -> List<Inn> {
  var inn = Inn.new(seed), rng = random.new(seed), all = List<Inn>()
  for _ in 0..40 {
    prepare(edit inn, edit rng)
    all.push(inn)
    _ = inn.open()
  }

  all
}

import ./pot { Pot, kilogram, liter }

fn in_nine_liters(ingredient: Ingredient, cooked: Size) -> Stew {
  Stew { water: 9 * liter, batches: [Batch { ingredient, day: 1, amount: kilogram, cooked }] }
}

test "plain water tastes of nothing" {
  water = Stew { water: liter, batches: [] }
  flavor = each(Flavor.all)
  expect level(water, flavor) == 0
  expect main_source(water, flavor) is none
  expect thickness(water) == :watery
}

test "apples go from sour to sweet as they dissolve" {
  tender = in_nine_liters(:apples, 3)
  dissolved = in_nine_liters(:apples, 50)
  expect (level(tender, :sour), level(tender, :sweet)) == (33, 6)
  expect (level(dissolved, :sour), level(dissolved, :sweet)) == (11, 19)
}

test "barley thickens as it cooks" {
  expect [0, 14, 170].map(cooked => thickness(in_nine_liters(:barley, cooked)))
    == [:watery, :hearty, :stodgy]
}

test "a stage's share is by weight, water and all" {
  expect Stage.all.map(stage => percent_at(in_nine_liters(:beans, 30), stage)) == [0, 10, 0]
}

test "water thins a flavor, and boiling concentrates it" {
  var watered = Pot.inherited(), boiled = Pot.inherited()
  watered.pour(10 * liter)
  for _ in 0..10 { boiled.cook_for_an_hour(:boil) }
  expect [watered, Pot.inherited(), boiled].map(each => level(each.stew, :salty)) == [11, 15, 19]
}

test "a flavor is put down to the ingredient that gives most of it, over all its batches" {
  stew = Stew {
    water: liter,
    batches: [
      Batch { ingredient: :mushrooms, day: 1, amount: kilogram, cooked: 4 },
      Batch { ingredient: :turnips, day: 2, amount: 2 * kilogram, cooked: 8 },
      Batch { ingredient: :turnips, day: 3, amount: kilogram, cooked: 8 },
    ],
  }

  expect main_source(stew, :earthy)?.day == 2
  expect main_source(stew, :savory)?.day == 1
}

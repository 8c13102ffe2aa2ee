import ./pot { Batch, Pot, Stew, gram }
import ./service { Visit }
import ./verdict { Verdict }

test "those announced a day ahead do come" (seed: u64, day: Size, renown: Renown) {
  coming = travelers(seed, day, renown)
  expect sure_to_come(seed, day).all(guest => coming.has(guest))
  expect Set.of(coming).size == coming.size
}

test "a better name draws more parties" {
  expect [0, 19, 20, 60, 100].map(renown => travelers(7, 1, renown).size) == [3, 3, 4, 6, 8]
}

// A saved game holds only its seed, so a change here would change who comes in a game in progress.
test "a seed's travelers last" {
  expect travelers(7, 2, renown: 20) == [:hob, :odile, :gudrun, :quill]
  expect travelers(7, 3, renown: each(20, 30)) == [:wren, :odile, :pip, :fen]
  expect travelers(7, 4, renown: 20) == [:tansy, :yusra, :gudrun, :quill]
  expect travelers(7, 14, renown: 81) == [:hob, :tansy, :marl, :brask, :yusra, :quill, :fen]

  expect sure_to_come(7, 3) == [:wren, :odile, :fen]
  expect sure_to_come(7, 4) == [:tansy, :gudrun, :quill]
  expect sure_to_come(7, 5) == [:pip, :yusra, :fen]
  expect sure_to_come(7, 15) == [:odile, :quill, :fen]
}

test "a decent bowl builds a name, and an empty one costs it" {
  var stewing = Pot.inherited()
  fed = service.run(edit stewing, :simmer, [:pip], host: none)
  expect renown_after(20, fed) > 20
  expect renown_after(20, Service { turned_away: [:pip] }) == 18
}

// Pip's verdict rises with the carrots and mutton in her bowl.
fn pip_leaves(opinion: Verdict) -> Visit {
  visits = List.filled_by(50, grams => {
    batches: List<Batch> = [
      Batch { ingredient: :carrots, day: 1, amount: 2 * grams * gram, cooked: 8 },
      Batch { ingredient: :mutton, day: 1, amount: grams * gram, cooked: 22 },
      Batch { ingredient: :salt, day: 1, amount: 2 * gram, cooked: 2 },
    ]
    Visit { guest: :pip, bowls: [Stew { water: (398 - 3 * grams) * gram, batches }] }
  })

  visits.first_where(visit => visit.verdict() == opinion) else panic("she has every verdict")
}

test "each verdict moves renown a tenth of the way to its own level" {
  expect Verdict.all.map(opinion => renown_after(50, Service { visits: [pip_leaves(opinion)] }))
    == [45, 48, 50, 53, 55]
}

test "the latest verdict counts for most" {
  (worst, best) = (pip_leaves(:disgusted), pip_leaves(:delighted))
  expect renown_after(80, Service { visits: [worst, best] }) == 75
  expect renown_after(80, Service { visits: [best, worst] }) == 74
}

test "a party that's turned away counts as disgusted" (renown: Renown) {
  expect renown_after(renown, Service { turned_away: [:hob, :fen] })
    == renown_after(renown, Service { visits: [pip_leaves(:disgusted), pip_leaves(:disgusted)] })
}

test "a feast counts as three parties in a row" (renown: Renown) {
  pip = pip_leaves(each(Verdict.all))
  (before, after) = (Visit { ..pip, guest: :hob }, Visit { ..pip, guest: :fen })
  expect renown_after(renown, Service { host: :pip, visits: [before, pip, after] })
    == renown_after(renown, Service { visits: [before, pip, pip, pip, after] })
}

test "so does a feast that's turned away" (renown: Renown) {
  visits: List<Visit> = [pip_leaves(:delighted)]
  expect renown_after(renown, Service { host: :brask, visits, turned_away: [:brask, :fen] })
    == renown_after(renown, Service { visits, turned_away: [:brask, :brask, :brask, :fen] })
}

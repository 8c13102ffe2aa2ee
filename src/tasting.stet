// The innkeeper's own palate: how the stew is now, and where it's heading.
import ./guests { Guest, tastes }
import ./inn { Inn }
import ./pantry { Ingredient }
import ./pot { Stew }
import ./service { Service }
import ./taste { Flavor }
import ./verdict { favorite_percent, noticeable, strong }
import ./words { paragraph }

data Sample { title: Text, stew: Stew }

fn row(name: Str, samples: [Sample], cell: fn(Sample) -> Text) -> Text {
  "  {name.pad_end(10)}{samples.map(sample => cell(sample).pad_start(14)).join("")}\n"
}

// A number, and a mark for each threshold that it has reached.
fn gauge(level: Int, thresholds: [Int]) -> Text {
  marks = "*".repeat(thresholds.count(threshold => level >= threshold))
  "{level} {marks.pad_end(3)}"
}

fn chart(samples: [Sample], favorite: Ingredient? = none) -> Text {
  var text = row("", samples, sample => "{sample.title}    ")
  for flavor in Flavor.all {
    thresholds = [noticeable, strong, verdict.overpowering(flavor)]
    text += row(flavor.name, samples, sample => gauge(taste.level(sample.stew, flavor), thresholds))
  }

  if samples.any(sample => taste.burnt(sample.stew) > 0) {
    text += row("burnt", samples, sample => "{taste.burnt(sample.stew)}    ")
  }

  text += row(
    "body",
    samples,
    sample => "{taste.thickness(sample.stew).name} {taste.body(sample.stew)}    ",
  )
  text += row("raw", samples, sample => "{taste.percent_at(sample.stew, :raw)}%   ")
  text += row("tender", samples, sample => "{taste.percent_at(sample.stew, :tender)}%   ")
  if favorite is some(ware) {
    text += row(
      ware.name,
      samples,
      sample => "{taste.percent_at(sample.stew, :tender, only: ware)}%   ",
    )
  }

  text.lines().map(line => "{line.trim_end()}\n").join("")
}

fn key(favorite: Ingredient?) -> Text {
  stars = "  (* noticeable, ** strong, *** overpowering)\n"
  ware = favorite else return stars
  "{stars}  (tender {ware.name} must make up {favorite_percent}% to count as a favorite)\n"
}

// A favorite is a secret until its guest has been served.
fn known_favorite(inn: Inn, chosen: Guest?) -> Ingredient? {
  guest = try chosen
  if inn.book.has_been_served(guest) { tastes(guest).favorite } else { none }
}

// `trial` is today as it would go with the doors open.
fn warnings(inn: Inn, trial: Service) -> List<Text> {
  var found = List<Text>()
  if trial.caught_at is some(hour) {
    found.push("It will catch and burn by {words.clock(hour)}. Thin it, or lower the heat.")
  }

  if trial.visits.last_where(visit => verdict.is_undercooked(visit.bowls[0])) is some(visit) {
    found.push("Too much will still be raw at {words.clock(visit.guest.hour)}.")
  }

  if not trial.turned_away.is_empty()
      or trial.visits.any(visit => visit.bowls.size < visit.guest.bowls_wanted(trial.host)) {
    found.push("There won't be enough to go round.")
  }

  // One warning of burning is enough, and a feast's day can't be shut.
  if trial.caught_at is none
      and inn.host_on(inn.day) is none
      and inn.catches_if_shut() is some(hour) {
    found.push("If you shut, it will catch and burn by {words.clock(hour)}.")
  }

  found
}

// Tries the day on a copy of the pot, so the forecast is exact. It shows the first bowl of the
// `chosen` guest, or else those of the first guest and the last.
pub fn page(inn: Inn, chosen: Guest? = none) -> Text {
  var trial_pot = copy inn.pot
  (trial, _) = inn.plan(:open).until_morning(edit trial_pot)

  var samples: List<Sample> = [Sample { title: "now", stew: inn.pot.stew }]
  for at, visit in trial.visits {
    is_first_or_last = at == 0 or at == trial.visits.size - 1
    is_shown = if chosen is some(guest) { visit.guest == guest } else { is_first_or_last }
    if is_shown {
      samples.push(Sample { title: words.clock(visit.guest.hour), stew: visit.bowls[0] })
    }
  }

  samples.push(Sample { title: "tomorrow", stew: trial_pot.stew })
  whom = chosen?.label else "the first guest and the last"
  favorite = known_favorite(inn, chosen)
  "You taste it, and think ahead to {whom}.\n"
    + chart(samples, favorite)
    + key(favorite)
    + warnings(inn, trial).map(warning => paragraph(warning)).join("")
}

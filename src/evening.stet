// What the player reads at the close of a day.
import ./comments
import ./guests { Guest }
import ./inn { Evening, Inn }
import ./pantry { Ingredient, Stage }
import ./pot { Batch, Stew, gram }
import ./regulars
import ./service { Visit }
import ./words { paragraph }

fn visit_note(visit: Visit, host: Guest?, today: Size, turn: Size) -> Text {
  guest = visit.guest
  bowls = visit.bowls.size
  wanted = guest.bowls_wanted(host)
  served = if bowls < wanted { "only {bowls} of {wanted}" } else { "{bowls}" }
  company = if host == guest { "at the head of a feast" } else { guest.party }
  paragraph("{words.clock(guest.hour)}: {guest.label}, {company}")
    + paragraph("\"{comments.comment(guest, visit.bowls[0], today, turn)}\"", "    ")
    + "    {visit.verdict().name.upper_ascii()}: pays {visit.paid()}d for {served} bowls.\n"
}

fn takings(evening: Evening, inn: Inn) -> Text {
  bowls = evening.service.visits.sum(visit => visit.bowls.size)
  paragraph(
    "Takings: {evening.service.takings()}d for {bowls.with_noun("bowl", "bowls")}, less "
      + "{evening.firewood}d for wood. Purse: {inn.purse}d. "
      + "Renown: {inn.renown} (was {evening.renown_before})."
  )
}

fn survivor_row(name: Str, cells: [Text], since: Str) -> Text {
  "  {name.pad_end(13)}{cells.map(cell => cell.pad_start(11)).join("")}   {since}".trim_end() + "\n"
}

spec fn left_from(batches: [Batch], day: Int) -> Int {
  batches.sum(batch => if batch.day == day { batch.amount } else { 0 })
}

// The day to date these purchases from. Specks can stay for good, so they only count if that's all
// there is.
fn oldest_day(batches: [Batch]) -> Size {
  claim batches.any(batch => batch.day == result)

  // If any day has a gram left, so does this one, and no such day is older.
  claim every batch in batches {
    if left_from(batches, batch.day) >= gram {
      left_from(batches, result) >= gram and result <= batch.day
    }
  }

  // A speck is only named if nothing is older.
  claim if left_from(batches, result) < gram { batches.all(batch => result <= batch.day) }

  var left = Map<Size, Int>()
  for at, batch in batches {
    invariant every day: Size { (left.get(day) else 0) == left_from(batches[..at], day) }

    left.get_or_insert(batch.day, 0) += batch.amount
  }

  oldest = batches.min_by(batch => (left[batch.day] < gram, batch.day))
  (oldest else panic("a survivor has a batch")).day
}

fn survivor(ingredient: Ingredient, batches: [Batch]) -> Text {
  cells = Stage.all.map(stage => {
    amount = batches.sum(batch => if batch.stage() == stage { batch.amount } else { 0 })
    if amount == 0 { "-" } else { words.weight(amount) }
  })

  oldest = oldest_day(batches)
  survivor_row(ingredient.label, cells, if oldest == 0 { "Gran's day" } else { "day {oldest}" })
}

// Lists every ingredient in the pot, with the most plentiful first.
pub fn survivors(stew: Stew) -> Text {
  present = stew.batches.filter(batch => batch.amount > 0)
  var groups = present.group_by(batch => batch.ingredient).entry_list()
  groups.sort_by(group => -group.value.sum(batch => batch.amount))

  survivor_row("", Stage.all.map(stage => "{stage.name}"), "oldest from")
    + groups.map(group => survivor(group.key, group.value)).join("")
    + "  in {words.volume(stew.water)} of water\n"
}

// Empty unless the stew caught.
fn burn_note(evening: Evening) -> Text {
  hour = evening.service.caught_at else return ""
  paragraph(
    "At {words.clock(hour)} you smell burning. The stew has too little water for this fire, and "
      + "has caught on the bottom."
  ) + "\n"
}

fn closing_list(evening: Evening) -> Text {
  "\nStill in the pot at closing time:\n" + survivors(evening.left)
}

fn open_page(evening: Evening, inn: Inn) -> Text {
  var text = words.heading("{words.weekday(evening.day)}'s guests") + burn_note(evening)
  for turn, visit in evening.service.visits {
    text += visit_note(visit, evening.service.host, evening.day, turn) + "\n"
  }

  for guest in evening.service.turned_away {
    text += paragraph(
      "{words.clock(guest.hour)}: {guest.label} leaves hungry. You won't scrape the pot for anyone."
    ) + "\n"
  }

  for guest in evening.keepsakes_from { text += regulars.gift_note(guest) + "\n" }
  if not evening.keepsakes_from.is_empty() and inn.book.keepsakes() == Guest.all.size {
    text += regulars.full_mantel + "\n"
  }

  text + takings(evening, inn) + closing_list(evening)
}

fn shut_page(evening: Evening, inn: Inn) -> Text {
  words.heading("{words.weekday(evening.day)}, with the doors shut")
    + burn_note(evening)
    + paragraph("The road goes by. You spend {evening.firewood}d on wood, and have {inn.purse}d.")
    + closing_list(evening)
}

// `inn` is as it stands the next morning.
pub fn page(evening: Evening, inn: Inn) -> Text {
  match evening.doors {
    :open => open_page(evening, inn)
    :shut => shut_page(evening, inn)
  }
}

// Amounts, days and paragraphs, as the player reads them.
import unicode/wrapping
import ./pot { gram, kilogram }
import ./week

pub const page_width = 78

// Rounds down, so that the room left in the pot is never overstated.
pub fn weight(amount: Int) -> Text {
  if amount == 0 { return "nothing" }
  if amount < gram { return "a trace" }
  if amount < kilogram { return "{amount / gram} g" }
  "{tenths(amount)} kg"
}

pub fn volume(amount: Int) -> Text { "{tenths(amount)} L" }

fn tenths(amount: Int) -> Text { "{amount / kilogram}.{amount % kilogram * 10 / kilogram}" }

expect [0, 999, 1000, 999_999, 2_490_000].map(amount => weight(amount))
  == ["nothing", "a trace", "1 g", "999 g", "2.4 kg"]

pub fn weekday(day: Size) -> Text { week.weekday_of(day).label }

pub fn clock(hour: Size) -> Text {
  if hour == 12 { return "noon" }
  if hour < 12 { "{hour} am" } else { "{hour - 12} pm" }
}

expect [11, 12, 21].map(hour => clock(hour)) == ["11 am", "noon", "9 pm"]

pub fn listed(items: [Text]) -> Text {
  if items.size <= 1 { return items.join("") }
  "{items[..items.size - 1].join(", ")} and {items[items.size - 1]}"
}

expect listed(["eel"]) == "eel"
expect listed(["eel", "salt", "thyme"]) == "eel, salt and thyme"

// Fills whole lines, each of which begins with `margin`.
pub fn paragraph(text: Str, margin: Str = "") -> Text {
  rows = wrapping.at_spaces(text, F64(page_width - margin.size), word => F64(word.char_count()))
  rows.map(row => "{margin}{row}\n").join("")
}

pub fn heading(title: Str) -> Text { "\n" + "== {title} ".pad_end(page_width, '=') + "\n" }

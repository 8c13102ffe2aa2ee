// The days of the week. Day 1 is a Monday.
pub table Weekday | label: Str {
  sunday          | "Sunday"
  monday          | "Monday"
  tuesday         | "Tuesday"
  wednesday       | "Wednesday"
  thursday        | "Thursday"
  friday          | "Friday"
  saturday        | "Saturday"
}

pub fn weekday_of(day: Size) -> Weekday { Weekday.all[day % 7] }

// Today's own weekday means a week from today.
pub fn next(weekday: Weekday, today: Size) -> Size {
  claim today < result <= today + 7 and weekday_of(result) == weekday

  today + 1 + (Int(weekday) - (today + 1)).floor_mod(7)
}

expect Weekday.all.map(weekday => next(weekday, today: 10)) == [14, 15, 16, 17, 11, 12, 13]

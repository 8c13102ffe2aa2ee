// For `inn_with`, since no other module can write in a guest book.
pub fn with_entries(take book: GuestBook, entries: [(Guest, Delights)]) -> GuestBook {
  for (guest, delights) in entries { book.entries[guest] = delights }
  book
}

test "the third delight brings a keepsake, and the fourth doesn't" {
  var book = GuestBook.new()
  opinions: List<Verdict> = [:delighted, :disgusted, :delighted, :pleased, :delighted, :delighted]
  expect opinions.map(opinion => book.sign(:hob, opinion))
    == [false, false, false, false, true, false]
  expect book.keepsakes() == 1
}

test "a delight at a feast wins the keepsake at once, and never a second" {
  var book = GuestBook.new()
  for _ in 0..each(0..3) { _ = book.sign(:hob, :delighted) }
  expect not book.sign(:hob, :pleased, host: :hob)
  expect not book.sign(:pip, :delighted, host: :hob)
  expect book.sign(:hob, :delighted, host: :hob)
  expect not book.sign(:hob, :delighted, host: :hob)
  expect (book.delights(:hob), book.delights(:pip)) == (3, 1)
}

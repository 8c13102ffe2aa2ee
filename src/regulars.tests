test "a guest's tastes are learned by serving them" {
  var book = GuestBook.new()
  expect liking(book, :hob) == "savory, says Gran's book"
  expect page(book).contains("Hob the carter          savory    ?         ?         ?\n")

  _ = book.sign(:hob, :delighted)
  expect liking(book, :hob) == "savory, thick, potatoes; not sour"
  expect page(book).contains("savory    sour      thick     potatoes   1 of 3\n")
}

test "keepsakes stand on the mantel" {
  var book = GuestBook.new()
  expect page(book).contains("The mantel is bare.")
  for _ in 0..3 { _ = book.sign(:pip, :delighted) }
  expect page(book).ends_with("On the mantel (1 of 12): a very good feather.\n")
}

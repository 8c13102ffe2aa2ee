import ./pot { Batch, Stew, capacity, kilogram, liter }

test "a guest's tastes are learned by serving them" {
  var book = GuestBook.new()
  expect liking(book, :hob) == "savory, says Gran's book"
  expect page(book).contains("Hob the carter          savory    ?         ?         ?\n")

  _ = book.sign(:hob, :delighted)
  expect liking(book, :hob) == "savory, thick, potatoes; not sour"
  expect page(book).contains("savory    sour      thick     potatoes   1 of 3\n")
}

test "keepsakes stand on the mantel" {
  var book = GuestBook.new()
  expect page(book).contains("The mantel is bare.")
  for _ in 0..3 { _ = book.sign(:pip, :delighted) }
  expect page(book).ends_with("On the mantel (1 of 12): a very good feather.\n")
}

test "serving one guest gives away nobody else's tastes" {
  var book = GuestBook.new()
  served = each(Guest.all)
  _ = book.sign(served, :disgusted)
  for guest in Guest.all {
    wants = tastes(guest)
    for line in [guest_row(book, guest), liking(book, guest)] {
      expect line.contains(wants.loves.name)
      for secret in [wants.hates.name, wants.thickness.name, wants.favorite.name] {
        expect line.contains(secret) == (guest == served)
      }
    }
  }
}

// A saved game doesn't hold them, so a change here would change the guests in a game in progress.
test "the guests' tastes last" {
  var book = GuestBook.new()
  for guest in Guest.all { _ = book.sign(guest, :content) }
  expect Guest.all.map(guest => "{guest.name}: {liking(book, guest)}") == [
    "wren: fiery, brothy, bacon; not earthy",
    "anselm: earthy, brothy, turnips; not fiery",
    "hob: savory, thick, potatoes; not sour",
    "tansy: herby, brothy, mushrooms; not fiery",
    "odile: herby, hearty, mutton; not earthy",
    "pip: sweet, hearty, carrots; not herby",
    "marl: sour, hearty, eel; not sweet",
    "brask: savory, thick, beans; not herby",
    "yusra: fiery, hearty, onions; not sour",
    "gudrun: earthy, thick, barley; not sweet",
    "quill: sour, brothy, cabbage; not fiery",
    "fen: sweet, hearty, apples; not earthy",
  ]
}

// Advice that names no size of pot has to hold for a full one.
test "the advised kilo of a favorite counts, in the most stew that the advice allows" {
  guest = each(Guest.all)
  favorite = tastes(guest).favorite
  named = advice.cut_text("a kilo in ").1.map(rest => rest.cut(' ').0.to_int() else panic("liters"))
  weight = if named is some(liters) { liters * liter } else { capacity }
  batch = Batch { ingredient: favorite, day: 1, amount: kilogram, cooked: favorite.tender_at }
  stew = Stew { water: weight - kilogram, batches: [batch] }
  expect verdict.remarks(guest, stew).has(:favorite(favorite))
}

// The guest book as the player reads it, and the keepsakes over the hearth.
import ./guest_book { GuestBook, delights_for_keepsake }
import ./guests { Guest, tastes }
import ./verdict { favorite_percent }
import ./words { paragraph }

// What each guest leaves, and what they remember.
table keepsake(guest: Guest) -> (Str, Str) {
  :wren   => ("a dented post horn", "She used to pass a bowl up to me so I needn't dismount.")
  :anselm => ("a beeswax candle", "She lit this fire from our altar lamp. She didn't ask first.")
  :hob    => ("a horse brass", "My dad hauled that pot here. Took three horses and a week.")
  :tansy  => ("a silver sickle", "We fell out for nine years over thyme. She was right.")
  :odile  => ("a crested spoon", "I ran away at seven, and got this far. She never told.")
  :pip    => ("a very good feather", "She let me stir it once. So some of it's mine.")
  :marl   => ("a brass rowlock", "Year of the flood, I rowed that pot upstairs. Still lit.")
  :brask  => ("a tunic button", "She fed both armies, you know. Made us share a bench.")
  :yusra  => ("a sandalwood box", "I sold her one peppercorn. I believe I can taste it yet.")
  :gudrun => ("a bellwether's bell", "In the great snow, she burned her own bed to keep it going.")
  :quill  => ("a receipt, marked PAID", "She declared it as one meal, unfinished. I allowed it.")
  :fen    => ("a fiddle peg", "I played at her wedding. She left the dance twice, to stir.")
}

pub fn gift_note(guest: Guest) -> Text {
  (gift, memory) = keepsake(guest)
  paragraph(
    "{guest.label} lingers by the fire, and leaves {gift} on the mantel. \"I knew your gran. "
      + "{memory}\""
  )
}

pub const full_mantel = """
  The mantel is full. Every traveler on this road has left something there,
  and they've stopped calling it your grandmother's stew. It's yours now, and
  there's still a little of hers in it. Tomorrow it will want water.

  """

fn row(name: Str, cells: [Str], mark: Str) -> Text {
  "  {name.pad_end(24)}{cells.map(cell => cell.pad_end(10)).join("")} {mark}".trim_end() + "\n"
}

// Gran noted what each guest loves. The player learns the rest by serving them.
fn guest_row(book: GuestBook, guest: Guest) -> Text {
  wants = tastes(guest)
  if not book.has_been_served(guest) {
    return row(guest.label, [wants.loves.name, "?", "?", "?"], "")
  }

  cells: List<Str> = [wants.loves.name, wants.hates.name, wants.thickness.name, wants.favorite.name]
  row(guest.label, cells, "{book.delights(guest)} of {delights_for_keepsake}")
}

// One line for the morning's news.
pub fn liking(book: GuestBook, guest: Guest) -> Text {
  wants = tastes(guest)
  if not book.has_been_served(guest) { return "{wants.loves.name}, says Gran's book" }
  "{wants.loves.name}, {wants.thickness.name}, {wants.favorite.name}; not {wants.hates.name}"
}

const advice = "To delight someone, make what they love strong, and get their favorite tender "
  + "for when they come. It must be {favorite_percent}% of the bowl, which is a kilo in "
  + "{100 / favorite_percent} liters."

pub fn page(book: GuestBook) -> Text {
  gifts = Guest.all.filter(guest => book.has_keepsake(guest)).map(guest => "{keepsake(guest).0}")
  mantel = if gifts.is_empty() {
    "The mantel is bare. Delight a guest {delights_for_keepsake} times, and they'll leave a keepsake."
  } else {
    "On the mantel ({gifts.size} of {Guest.all.size}): {words.listed(gifts)}."
  }

  row("", ["loves", "hates", "likes it", "favorite"], "delighted")
    + Guest.all.map(guest => guest_row(book, guest)).join("")
    + paragraph(advice)
    + paragraph(mantel)
}

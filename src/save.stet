// Keeps a game in a file between runs.
import io
import json
import ./diary { Feast }
import ./inn { Inn }

pub table Problem | message: LogLine {
  damaged         | "that file isn't a saved inn, or is damaged, so it's been left alone"
  changed         | "something else has changed the saved inn, so that last move wasn't kept"
}

// No game is played for long enough to count this high, and the sums rely on that.
const beyond_any_game = 10_000_000_000

// The types check a booking's day. Keepsakes stay, so it cost today's price or an earlier one.
fn could_be_booked(feast: Feast, inn: Inn) -> Bool {
  prices = List.filled_by(inn.book.keepsakes() + 1, keepsakes => diary.price(keepsakes))
  inn.book.has_been_served(feast.host) and prices.has(feast.paid)
}

fn could_be_played(inn: Inn) -> Bool {
  1 <= inn.day < beyond_any_game
    and inn.purse < beyond_any_game
    and inn.pot.stew.batches.all(batch => batch.day <= inn.day and batch.scorched < beyond_any_game)
    and inn.feasts().all(feast => could_be_booked(feast, inn))
}

// Decoding fills in a missing field with a new game's value, but every field is always saved,
// except for an empty list of feasts. Older files won't have a field that's added to a saved type,
// so it has to be left out in the same way, or have an exception here.
fn is_complete(saved: [u8], inn: Inn) -> Bool {
  json.equals(saved.strip_prefix("\u{feff}") else saved, json.encode(inn))
}

fn decode(saved: [u8]) -> Inn {
  inn = json.decode_saved<Inn>(saved) catch _ { fail Problem.damaged }
  if not is_complete(saved, inn) or not could_be_played(inn) { fail Problem.damaged }
  inn
}

// `contents` is what this run last saw in the file, or none if there was no file.
pub type Slot { path: Path, contents: List<u8>? }

pub fn Slot.open(path: Path) -> Slot {
  contents = io.read(path) catch io.Error { reason: :missing, .. } {
    return Slot { path, contents: none }
  }

  Slot { path, contents }
}

pub fn Slot.game(self) -> Inn? { decode(try @contents) }

// Refuses to overwrite what another run has saved since this one last looked.
pub fn Slot.keep(edit self, inn: Inn) {
  encoded = copy json.encode(inn).bytes
  io.update(@path, found => {
    if found != @contents { fail Problem.changed }
    encoded
  })

  @contents = encoded
}

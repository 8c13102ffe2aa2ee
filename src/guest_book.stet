// What the inn remembers of its guests. It's only a record, and sways no verdict.
import json { Json }
import ./guests { Guest }
import ./service { Visit }
import ./verdict { Verdict }

// A guest who has been delighted this many times leaves a keepsake.
pub const delights_for_keepsake = 3

pub type Delights = Int where 0 <= it <= delights_for_keepsake

// It has an entry for each guest who has been served.
pub type GuestBook { pub readonly entries: Map<Guest, Delights> = Map() }

pub GuestBook is Json

pub fn GuestBook.new() -> GuestBook { GuestBook {} }

pub fn GuestBook.delights(self, guest: Guest) -> Delights { @entries.get(guest) else 0 }

pub fn GuestBook.has_keepsake(self, guest: Guest) -> Bool {
  @delights(guest) == delights_for_keepsake
}

pub fn GuestBook.keepsakes(self) -> Size { Guest.all.count(guest => @has_keepsake(guest)) }

// Returns whether the guest leaves their keepsake on this visit.
pub fn GuestBook.sign(edit self, guest: Guest, opinion: Verdict) -> Bool {
  // A keepsake is given once, by a delighted guest, and is never taken back.
  claim result == (@has_keepsake(guest) and not (old self).has_keepsake(guest))
  claim if result { opinion == :delighted }
  claim every other: Guest { @delights(other) >= (old self).delights(other) }

  counts = opinion == :delighted and not @has_keepsake(guest)
  @entries[guest] = @delights(guest) + if counts { 1 } else { 0 }
  counts and @has_keepsake(guest)
}

// Returns those who left a keepsake.
pub fn GuestBook.sign_all(edit self, visits: [Visit]) -> List<Guest> {
  var givers = List<Guest>()
  for visit in visits {
    if @sign(visit.guest, visit.verdict()) { givers.push(visit.guest) }
  }

  givers
}

test "the third delight brings a keepsake, and the fourth doesn't" {
  var book = GuestBook.new()
  opinions: List<Verdict> = [:delighted, :disgusted, :delighted, :pleased, :delighted, :delighted]
  expect opinions.map(opinion => book.sign(:hob, opinion))
    == [false, false, false, false, true, false]
  expect book.keepsakes() == 1
}

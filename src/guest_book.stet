// What the inn remembers of its guests. It's only a record, and sways no verdict.
import json { Json }
import ./guests { Guest }
import ./service { Visit }
import ./verdict { Verdict }

// A guest who has been delighted this many times leaves a keepsake.
pub const delights_for_keepsake = 3

pub type Delights = Int where 0 <= it <= delights_for_keepsake

// It has an entry for each guest who has been served.
pub type GuestBook { pub readonly entries: Map<Guest, Delights> = Map() }

pub GuestBook is Json

pub fn GuestBook.new() -> GuestBook { GuestBook {} }

pub fn GuestBook.has_been_served(self, guest: Guest) -> Bool { @entries.has(guest) }

pub fn GuestBook.delights(self, guest: Guest) -> Delights { @entries.get(guest) else 0 }

pub fn GuestBook.has_keepsake(self, guest: Guest) -> Bool {
  @delights(guest) == delights_for_keepsake
}

pub fn GuestBook.keepsakes(self) -> Size { Guest.all.count(guest => @has_keepsake(guest)) }

// Returns whether the guest leaves their keepsake on this visit.
pub fn GuestBook.sign(edit self, guest: Guest, opinion: Verdict, host: Guest? = none) -> Bool {
  // A keepsake is given once, by a delighted guest, and is never taken back.
  claim result == (@has_keepsake(guest) and not (old self).has_keepsake(guest))
  claim if result { opinion == :delighted }
  claim every other: Guest { @delights(other) >= (old self).delights(other) }

  // Each delight counts, up to the third, and only that guest's entry changes. One at a feast is
  // enough.
  spec earned = if opinion != :delighted { 0 } else if host == guest { 3 } else { 1 }
  claim @entries.get(guest) == min((old self).delights(guest) + earned, 3)
  claim every other: Guest {
    other == guest or @entries.get(other) == (old @entries).get(other)
  }

  counts = opinion == :delighted and not @has_keepsake(guest)
  gained = if counts { guest.counts_as(host) } else { 0 }
  @entries[guest] = min(@delights(guest) + gained, delights_for_keepsake)
  counts and @has_keepsake(guest)
}

// A delight at a feast counts as three.
spec fn times_delighted(visits: [Visit], guest: Guest, host: Guest?) -> Int {
  times = visits.count(visit => visit.guest == guest and visit.verdict() == :delighted)
  if host == guest { 3 * times } else { times }
}

// Whether `now` is `was` with these visits written in, and `givers` are those who have just been
// delighted for the third time.
pub spec fn has_recorded(
  was: GuestBook,
  now: GuestBook,
  visits: [Visit],
  host: Guest?,
  givers: [Guest],
) -> Bool {
  every guest: Guest {
    now.entries.has(guest) == (was.entries.has(guest) or visits.any(visit => visit.guest == guest))
      and now.delights(guest) == min(was.delights(guest) + times_delighted(visits, guest, host), 3)
      and givers.count(giver => giver == guest)
        == if was.delights(guest) < 3 and now.delights(guest) == 3 { 1 } else { 0 }
  }
}

// Whether each of the `givers` was delighted today, and had left no keepsake before.
pub spec fn are_newly_won(was: GuestBook, visits: [Visit], givers: [Guest]) -> Bool {
  every giver in givers {
    not was.has_keepsake(giver)
      and any visit in visits { visit.guest == giver and visit.verdict() == :delighted }
  }
}

// Returns those who left a keepsake.
pub fn GuestBook.sign_all(edit self, visits: [Visit], host: Guest?) -> List<Guest> {
  claim has_recorded(old self, self, visits, host, result)
  claim are_newly_won(old self, visits, result)

  var givers = List<Guest>()
  for at, visit in visits {
    invariant has_recorded(old self, self, visits[..at], host, givers)
    invariant are_newly_won(old self, visits, givers)

    if @sign(visit.guest, visit.verdict(), host) { givers.push(visit.guest) }
  }

  givers
}

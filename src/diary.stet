// The feasts that have been paid for, and are still to come.
import json { Json }
import ./guests { Guest }

pub data Feast { host: Guest, day: Size, paid: Size }

// They're in the order that they were booked.
pub type Diary { pub readonly feasts: List<Feast> = [] }
  // No guest is booked twice, and nor is any day. This has to be code that can run, and not
  // `all_distinct`, so that it's tested when a save is read.
  // allow(slow-guard): there are twelve guests, so a long list fails by its thirteenth feast
  claim every i in 0..@feasts.size {
    every j in 0..i {
      @feasts[i].host != @feasts[j].host and @feasts[i].day != @feasts[j].day
    }
  }

// An inn with no bookings is saved just as it was before there were feasts.
pub Diary is Json { omits_defaults = true }

pub fn Diary.new() -> Diary { Diary {} }

// In pence.
pub fn price(keepsakes: Size) -> Size { 30 + 10 * keepsakes }

pub fn Diary.feast_of(self, host: Guest) -> Feast? {
  @feasts.first_where(feast => feast.host == host)
}

pub fn Diary.host_on(self, day: Size) -> Guest? {
  @feasts.first_where(feast => feast.day == day)?.host
}

pub fn Diary.write(edit self, feast: Feast) {
  require @feast_of(feast.host) is none and @host_on(feast.day) is none

  claim @feasts == old @feasts + [feast]

  @feasts.push(feast)
}

pub fn Diary.strike_out(edit self, day: Size) {
  claim @feasts == (old @feasts).filter(feast => feast.day != day)

  @feasts.retain(feast => feast.day != day)
}

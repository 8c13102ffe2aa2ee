// The state of a game, and all that the player can do to it.
import format { Flat }
import json { Json }
import ./day { Doors, Plan }
import ./diary { Diary, Feast }
import ./guest_book { GuestBook }
import ./guests { Guest }
import ./hearth
import ./market
import ./pantry { Ingredient }
import ./pot { Batch, Heat, Pot, Stew, has_stewed, liter, unfinished }
import ./road { Renown }
import ./service { Service }
import ./week { Weekday }

pub type Count = Int where it >= 1

pub type Inn {
  pub readonly seed: u64,  // It decides the prices and who's on the road.
  pub readonly day: Size = 1,
  pub readonly purse: Size = 40,  // in pence
  pub readonly renown: Renown = 20,
  pub readonly heat: Heat = :simmer,
  pub readonly pot: Pot,
  pub readonly book: GuestBook,
  diary: Flat<Diary> = Flat(Diary.new()),  // It's flat so that an empty one adds nothing to a save.
}
  // No feast is ever passed over, and only these methods can book one or take one away.
  claim every feast in @diary.value.feasts { @day <= feast.day <= @day + 7 }
  claim every method except [invite, cancel, open] { @feasts() == (old self).feasts() }

  // The heat stays as it was set until it's changed, and prices and travelers can't be redrawn.
  claim every method except [set_heat] { @heat == old @heat }
  claim every method { @seed == old @seed }

  // Renown never passes 96 in play, so seven parties are the most that come, besides a host.
  claim every method {
    if old @renown <= 96 { @renown <= 96 }
  }

  // Until the doors open, nobody has anything to say of the inn.
  claim every method except [open] { @renown == old @renown and identical(@book, old @book) }

  // Until the day is played, no time passes, and nothing leaves the pot.
  claim every method except [open, shut] {
    @day == old @day
      and @pot.stew.water >= old @pot.stew.water
      and @pot.stew.batches.starts_with(old @pot.stew.batches)
  }

  claim every method except [cancel, open] { @purse <= old @purse }

pub Inn is Json { is_saved = true }

pub type Refusal =
  | not_for_sale
  | no_room
  | too_dear(price: Size)
  | wood_too_dear(price: Size)
  | never_served(Guest)
  | already_booked(Guest)
  | too_soon
  | day_taken(Weekday)
  | not_booked(Guest)
  | set_out(Guest)
  | feast_today(Guest)

pub fn Inn.new(seed: u64) -> Inn {
  claim result.renown == 20

  Inn { seed, pot: Pot.inherited(), book: GuestBook.new() }
}

// What's bought goes straight into the pot.
pub fn Inn.buy(edit self, ingredient: Ingredient, lots: Count) {
  spec was = old self
  claim if fails { identical(self, was) }

  // The player pays the posted price and gets what they paid for, if they have the money and room.
  claim if market.offer(was.seed, was.day, ingredient) is some(posted) {
    succeeds == (lots * posted.price <= was.purse and lots * posted.amount <= was.pot.room())
      and if succeeds {
        @purse == was.purse - lots * posted.price
          and @pot.stew.water == was.pot.stew.water
          and @pot.stew.batches
            == was.pot.stew.batches
              + [Batch { ingredient, day: was.day, amount: lots * posted.amount }]
      }
  } else {
    fails
  }

  offer = market.offer(@seed, @day, ingredient) else fail Refusal.not_for_sale
  if lots > @pot.room() / offer.amount { fail Refusal.no_room }
  price = lots * offer.price
  if price > @purse { fail Refusal.too_dear(price) }

  @purse -= price
  @pot.add(ingredient, lots * offer.amount, @day)
}

// Water is free.
pub fn Inn.add_water(edit self, liters: Count) {
  claim fails == (liters * liter > (old self).pot.room())
  claim if fails { identical(self, old self) }
  claim if succeeds { @pot.stew.water == old @pot.stew.water + liters * liter }
  claim @purse == old @purse and @pot.stew.batches == old @pot.stew.batches

  if liters > @pot.room() / liter { fail Refusal.no_room }
  @pot.pour(liters * liter)
}

pub fn Inn.set_heat(edit self, heat: Heat) {
  claim identical(self, Inn { ..old self, heat })

  @heat = heat
}

pub fn Inn.feasts(self) -> [Feast] { @diary.value.feasts }
pub fn Inn.host_on(self, day: Size) -> Guest? { @diary.value.host_on(day) }
pub fn Inn.feast_price(self) -> Size { diary.price(@book.keepsakes()) }

pub fn Inn.invite(edit self, host: Guest, weekday: Weekday) -> Feast {
  spec was = old self
  spec wanted = week.next(weekday, was.day)
  spec cost = 30 + 10 * Guest.all.count(guest => was.book.delights(guest) == 3)
  claim if fails { identical(self, was) }

  // It's refused for these reasons, and no others.
  claim succeeds
    == (was.book.entries.has(host)
      and was.feasts().all(feast => feast.host != host and feast.day != wanted)
      and wanted > was.day + 1
      and cost <= was.purse)

  // The player pays the price, and that's what is written down. Nothing else changes.
  claim if succeeds {
    result == Feast { host, day: wanted, paid: cost }
      and @feasts() == was.feasts() + [result]
      and identical(self, Inn { ..was, purse: was.purse - cost, diary: @diary })
  }

  day = week.next(weekday, @day)
  price = @feast_price()
  if not @book.has_been_served(host) { fail Refusal.never_served(host) }
  if @diary.value.feast_of(host) is not none { fail Refusal.already_booked(host) }
  if day == @day + 1 { fail Refusal.too_soon }
  if @host_on(day) is not none { fail Refusal.day_taken(weekday) }
  if price > @purse { fail Refusal.too_dear(price) }

  feast = Feast { host, day, paid: price }
  @purse -= price
  @diary.value.write(feast)
  feast
}

// Returns the refund.
pub fn Inn.cancel(edit self, host: Guest) -> Size {
  spec was = old self
  claim if fails { identical(self, was) }
  claim succeeds == was.feasts().any(feast => feast.host == host and feast.day > was.day + 1)

  // The player gets half of what they paid for that feast, and keeps every other.
  claim if succeeds {
    was.feasts().all(feast => feast.host != host or result == feast.paid / 2)
      and @feasts() == was.feasts().filter(feast => feast.host != host)
      and identical(self, Inn { ..was, purse: was.purse + result, diary: @diary })
  }

  // Whoever has been promised for today or tomorrow still comes.
  claim every day: Size { day > was.day + 1 or @host_on(day) == was.host_on(day) }

  feast = @diary.value.feast_of(host) else fail Refusal.not_booked(host)
  if feast.day <= @day + 1 { fail Refusal.set_out(host) }

  refund = feast.paid / 2
  @purse += refund
  @diary.value.strike_out(feast.day)
  refund
}

pub fn Inn.expected(self) -> List<Guest> {
  // Three parties come each day, and one more for each 20 points of renown. A host who isn't one of
  // them is an extra, and changes nobody else's plans.
  spec travelers = road.travelers(@seed, @day, @renown)
  spec is_extra = @host_on(@day) is some(host) and not travelers.has(host)
  claim result.size == 3 + @renown / 20 + if is_extra { 1 } else { 0 }
  claim every guest: Guest {
    result.count(each => each == guest)
      == if @host_on(@day) == guest { 1 } else { travelers.count(each => each == guest) }
  }

  road.with_host(road.travelers(@seed, @day, @renown), @host_on(@day))
}

// Today, as it would go with the doors open or shut.
pub fn Inn.plan(self, doors: Doors) -> Plan {
  match doors {
    :open => Plan { doors, heat: @heat, expected: @expected(), host: @host_on(@day) }
    :shut => Plan { doors, heat: @heat }
  }
}

// The hour at which the stew would first burn today, if nobody were served. Embers burn nothing, so
// the night needn't be tried.
pub fn Inn.catches_if_shut(self) -> Size? {
  var trial_pot = copy @pot
  @plan(:shut).until_closing(edit trial_pot).caught_at
}

// What there is to tell at the close of a day. `left` is the pot at closing time, with an entry for
// every batch that was there at dawn.
pub data Evening {
  day: Size,
  doors: Doors,
  service: Service,
  firewood: Size,
  renown_before: Renown,
  left: Stew,
  keepsakes_from: List<Guest>,
}

// Plays the day and the night, as far as the next morning. A shut day has no visits and no feast,
// so it takes nothing, and leaves renown, the guest book and the bookings as they were.
fn pass_day(edit inn: Inn, doors: Doors) -> Evening {
  firewood = hearth.firewood(inn.heat)
  if firewood > inn.purse { fail Refusal.wood_too_dear(firewood) }
  if doors == :shut and inn.host_on(inn.day) is some(host) { fail Refusal.feast_today(host) }

  (served, left) = inn.plan(doors).until_morning(edit inn.pot)
  day = inn.day
  renown_before = inn.renown
  keepsakes_from = inn.book.sign_all(served.visits, served.host)
  inn.purse = inn.purse - firewood + served.takings()
  inn.renown = road.renown_after(inn.renown, served)
  inn.diary.value.strike_out(day)
  inn.day += 1
  Evening { day, doors, service: served, firewood, renown_before, left, keepsakes_from }
}

// Passes the day with the doors open.
pub fn Inn.open(edit self) -> Evening {
  spec was = old self

  // Only the price of wood can stop the doors from opening, so embers always open them.
  claim fails == (hearth.firewood(was.heat) > was.purse)
  claim if was.heat == :embers { succeeds }
  claim if fails { identical(self, was) }
  claim if succeeds {
    @day == was.day + 1
      and result.firewood == hearth.firewood(was.heat)
      and @purse == was.purse - result.firewood + service.owed(result.service.visits)
  }

  // Everyone on the road is fed, for as long as the pot can spare a bowl.
  claim if succeeds {
    service.saw_everyone(result.service, was.expected())
      and service.fed_all_it_could(result.service, result.left)
  }

  // Today's feast is held once, and is then struck out. No other is held or lost.
  claim if succeeds {
    every guest: Guest {
      is_host = was.feasts().any(feast => feast.host == guest and feast.day == was.day)
      (result.service.host == guest) == is_host
        and if is_host { service.times_seen(result.service, guest) == 1 }
    }
  }

  claim if succeeds {
    @feasts() == was.feasts().filter(feast => feast.day != was.day)
  }

  // The only way out of the pot is in a guest's bowl.
  claim if succeeds {
    service.is_accounted_for(was.pot.stew, result.left, result.service.visits)
      and service.is_accounted_for(was.pot.stew, @pot.stew, result.service.visits)
  }

  // By day the pot loses only bowls and steam, and by night only steam. Nothing is added to it.
  claim if succeeds {
    service.has_served(was.pot.stew, result.left, was.heat, hours: 16, result.service.visits)
      and service.shows_burn(was.pot.stew, result.left, result.service.caught_at is not none)
      and service.are_served_from(was.pot.stew, was.heat, result.service.visits)
      and has_stewed(unfinished(result.left), @pot.stew, :embers, hours: 8, burning: 0)
  }

  claim if succeeds { @renown == road.renown_after(was.renown, result.service) }

  // A keepsake comes at a guest's third delight, and at no other time.
  claim if succeeds {
    guest_book.has_recorded(
      was.book, @book, result.service.visits, result.service.host, result.keepsakes_from,
    ) and guest_book.are_newly_won(was.book, result.service.visits, result.keepsakes_from)
  }

  pass_day(edit self, :open)
}

// Passes the day with the doors shut.
pub fn Inn.shut(edit self) -> Evening {
  spec was = old self

  // A feast that's paid for has to be held, and on its day it's too late to cancel.
  claim fails
    == (hearth.firewood(was.heat) > was.purse or was.feasts().any(feast => feast.day == was.day))
  claim if fails { identical(self, was) }

  // The wood is paid for and a day goes by. Nobody comes, and nothing else changes but the pot.
  claim if succeeds {
    result.firewood == hearth.firewood(was.heat)
      and result.service == Service { caught_at: result.service.caught_at }
      and identical(self, Inn {
        ..was,
        day: was.day + 1,
        purse: was.purse - result.firewood,
        pot: @pot,
      })
  }

  // The pot cooks, steams and may burn as on any day.
  claim if succeeds {
    service.has_served(was.pot.stew, result.left, was.heat, hours: 16, visits: [])
      and service.shows_burn(was.pot.stew, result.left, result.service.caught_at is not none)
      and has_stewed(result.left, @pot.stew, :embers, hours: 8, burning: 0)
  }

  // It burns just when the forecast would have said.
  claim if succeeds { result.service.caught_at == was.catches_if_shut() }

  // Every milligram of every purchase is still there in the morning.
  claim @pot.stew.batches.size == was.pot.stew.batches.size
  claim every at, batch in was.pot.stew.batches { @pot.stew.batches[at].amount == batch.amount }

  pass_day(edit self, :shut)
}

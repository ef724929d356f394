// Counts the days that each side has held a document. A day is charged to whoever holds the
// document when the day ends, so today isn't charged yet.
import time { Date }
import ./history { History }
import ./timeline { Dispatches, Timeline, Trip }

pub data Days { customer: Int = 0, supplier: Int = 0 }

// The spec functions take one day at a time, by its number.
spec fn had_returned(trip: Trip, day: Int) -> Bool {
  trip.review is some(review) and review.returned.day_number() <= day
}

spec type Charge = customer | supplier | nobody

// Goes by the last revision that had been sent when the day ended.
spec fn charge_for(trips: [Trip], day: Int) -> Charge {
  latest = trips.last() else return :nobody
  if day < latest.sent.day_number() { return charge_for(trips[..trips.size - 1], day) }
  if not had_returned(latest, day) { return :customer }
  if latest.is_approved() { :nobody } else { :supplier }
}

// Counts the days from `from` up to `to` that have this charge.
spec fn count_days(trips: [Trip], charge: Charge, from: Int, to: Int) -> Int {
  decreases to - from

  if to <= from { return 0 }
  count_days(trips, charge, from, to - 1) + if charge_for(trips, to - 1) == charge { 1 } else { 0 }
}

// The days from a revision's submission to the next one's, or to today.
pub fn in_trip(dated: Timeline, at: Size, today: Date) -> Days {
  require at < dated.trips.size

  // A conditional verdict doesn't stop the clock: the days from then on are the supplier's.
  claim if dated.trips[at].review is some(review) and review.verdict == :conditional {
    result.supplier == start_of(dated, at + 1, today) - review.returned.day_number()
  }

  trip = dated.trips[at]
  end = dated.trips.get(at + 1)?.sent else today
  returned = trip.review?.returned else end
  Days {
    customer: returned.day_number() - trip.sent.day_number(),
    supplier: if trip.is_approved() { 0 } else { end.day_number() - returned.day_number() },
  }
}

pub fn in_total(dated: Timeline, today: Date) -> Days {
  require dated.ends_by(today)

  spec first = (dated.trips.first()?.sent else today).day_number()

  // Each side gets just the days on which it held the document.
  claim result.customer == count_days(dated.trips, :customer, first, today.day_number())
  claim result.supplier == count_days(dated.trips, :supplier, first, today.day_number())

  // Up to the first approval, no day is lost and none is charged twice.
  claim if dated.trips.last() is some(latest) and none_approved(dated.trips, dated.trips.size - 1) {
    result.customer + result.supplier
      == (if latest.is_approved() { latest.last_moved() } else { today }).day_number() - first
  }

  var total = Days {}
  for at in 0..dated.trips.size {
    invariant total.customer
      == count_days(dated.trips, :customer, first, start_of(dated, at, today))
    invariant total.supplier
      == count_days(dated.trips, :supplier, first, start_of(dated, at, today))
    invariant if at > 0 and none_approved(dated.trips, at - 1) {
      total.customer + total.supplier + first
        == if dated.trips[at - 1].is_approved() {
          dated.trips[at - 1].last_moved().day_number()
        } else {
          start_of(dated, at, today)
        }
    }

    proof trip_adds_up(dated, at, first, today)
    days = in_trip(dated, at, today)
    total.customer += days.customer
    total.supplier += days.supplier
  }

  total
}

// Correcting an earlier verdict gives no day to another side, whenever the bundles went out.
pub proof fn taking_back_moves_no_day(
  was: History,
  now: History,
  revision: Text,
  returned: Date,
  dispatches: Dispatches,
  day: Int,
) {
  require history.takes_back(was, now, revision, returned)
  require timeline.dates_are_possible(was, dispatches)

  claim timeline.dates_are_possible(now, dispatches)
  claim charge_for(Timeline(now, dispatches).trips, day)
    == charge_for(Timeline(was, dispatches).trips, day)

  same_charge(Timeline(was, dispatches).trips, Timeline(now, dispatches).trips, day)
}

proof fn same_charge(was: [Trip], now: [Trip], day: Int) {
  require was.size == now.size
  require every at, trip in was {
    now[at].sent == trip.sent
      and now[at].review?.returned == trip.review?.returned
      and now[at].is_approved() == trip.is_approved()
  }

  claim charge_for(now, day) == charge_for(was, day)

  if was.size > 0 { same_charge(was[..was.size - 1], now[..now.size - 1], day) }
}

spec fn none_approved(trips: [Trip], count: Int) -> Bool {
  every at, trip in trips {
    if at < count { not trip.is_approved() }
  }
}

spec fn start_of(dated: Timeline, at: Int, today: Date) -> Int {
  (if 0 <= at < dated.trips.size { dated.trips[at].sent } else { today }).day_number()
}

proof fn trip_adds_up(dated: Timeline, at: Size, first: Int, today: Date) {
  require dated.ends_by(today) and at < dated.trips.size and first <= start_of(dated, at, today)

  spec start = start_of(dated, at, today)
  spec end = start_of(dated, at + 1, today)
  claim start <= end
  claim count_days(dated.trips, :customer, first, end)
    == count_days(dated.trips, :customer, first, start) + in_trip(dated, at, today).customer
  claim count_days(dated.trips, :supplier, first, end)
    == count_days(dated.trips, :supplier, first, start) + in_trip(dated, at, today).supplier

  trip = dated.trips[at]
  returned = if trip.review is some(review) { review.returned.day_number() } else { end }
  afterward: Charge = if trip.is_approved() { :nobody } else { :supplier }
  prove every day in start..end {
    charge_for(dated.trips, day) == if day < returned { :customer } else { afterward }
  } by {
    charge_in_trip(dated.trips, at, day)
  }

  count_stretch(dated.trips, :customer, first, start, returned)
  count_stretch(dated.trips, afterward, first, returned, end)
}

// Later trips have no say in a day that came before them.
proof fn charge_in_trip(trips: [Trip], at: Size, day: Int) {
  require at < trips.size
  require every next in 1..trips.size {
    trips[next - 1].sent.day_number() <= trips[next].sent.day_number()
  }

  require if at + 1 < trips.size { day < trips[at + 1].sent.day_number() }
  claim charge_for(trips, day) == charge_for(trips[..at + 1], day)
  claim if at + 1 < trips.size { day < trips[trips.size - 1].sent.day_number() }

  if at + 1 < trips.size { charge_in_trip(trips[..trips.size - 1], at, day) }
}

// A stretch of days with one charge adds its length to that count alone.
proof fn count_stretch(trips: [Trip], charge: Charge, first: Int, from: Int, to: Int) {
  require first <= from <= to
  require every day in from..to { charge_for(trips, day) == charge }
  decreases to - from
  claim every counted: Charge {
    count_days(trips, counted, first, to)
      == count_days(trips, counted, first, from) + if counted == charge { to - from } else { 0 }
  }

  if from < to { count_stretch(trips, charge, first, from, to - 1) }
}

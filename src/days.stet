// Counts the days that each side has held a document. A day is charged to whoever holds the
// document when the day ends, so today isn't charged yet.
import time { Date }
import ./history { History, Round }

pub data Days { customer: Int = 0, supplier: Int = 0 }

// The spec functions take one day at a time, by its number.
spec fn had_returned(round: Round, day: Int) -> Bool {
  round.review is some(review) and review.returned.day_number() <= day
}

spec type Charge = customer | supplier | nobody

// Goes by the last revision that had been sent when the day ended.
spec fn charge_for(rounds: [Round], day: Int) -> Charge {
  latest = rounds.last() else return :nobody
  if day < latest.sent.day_number() { return charge_for(rounds[..rounds.size - 1], day) }
  if not had_returned(latest, day) { return :customer }
  if latest.is_approved() { :nobody } else { :supplier }
}

// Counts the days from `from` up to `to` that have this charge.
spec fn count_days(rounds: [Round], charge: Charge, from: Int, to: Int) -> Int {
  decreases to - from

  if to <= from { return 0 }
  count_days(rounds, charge, from, to - 1)
    + if charge_for(rounds, to - 1) == charge { 1 } else { 0 }
}

// The days from a revision's submission to the next one's, or to today.
pub fn in_round(past: History, at: Size, today: Date) -> Days {
  require at < past.rounds.size

  // A conditional verdict doesn't stop the clock: the days from then on are the supplier's.
  claim if past.rounds[at].review is some(review) and review.verdict == :conditional {
    result.supplier == start_of(past, at + 1, today) - review.returned.day_number()
  }

  round = past.rounds[at]
  end = past.rounds.get(at + 1)?.sent else today
  returned = round.review?.returned else end
  Days {
    customer: returned.day_number() - round.sent.day_number(),
    supplier: if round.is_approved() { 0 } else { end.day_number() - returned.day_number() },
  }
}

pub fn in_total(past: History, today: Date) -> Days {
  require past.ends_by(today)

  spec first = (past.rounds.first()?.sent else today).day_number()

  // Each side gets just the days on which it held the document.
  claim result.customer == count_days(past.rounds, :customer, first, today.day_number())
  claim result.supplier == count_days(past.rounds, :supplier, first, today.day_number())

  // Up to the first approval, no day is lost and none is charged twice.
  claim if past.rounds.last() is some(latest) and none_approved(past.rounds, past.rounds.size - 1) {
    result.customer + result.supplier
      == (if latest.is_approved() { latest.last_moved() } else { today }).day_number() - first
  }

  var total = Days {}
  for at in 0..past.rounds.size {
    invariant total.customer == count_days(past.rounds, :customer, first, start_of(past, at, today))
    invariant total.supplier == count_days(past.rounds, :supplier, first, start_of(past, at, today))
    invariant if at > 0 and none_approved(past.rounds, at - 1) {
      total.customer + total.supplier + first
        == if past.rounds[at - 1].is_approved() {
          past.rounds[at - 1].last_moved().day_number()
        } else {
          start_of(past, at, today)
        }
    }

    proof round_adds_up(past, at, first, today)
    days = in_round(past, at, today)
    total.customer += days.customer
    total.supplier += days.supplier
  }

  total
}

// Correcting an earlier verdict gives no day to another side.
pub proof fn taking_back_moves_no_day(
  was: History,
  now: History,
  revision: Text,
  returned: Date,
  day: Int,
) {
  require history.takes_back(was, now, revision, returned)

  claim charge_for(now.rounds, day) == charge_for(was.rounds, day)

  same_charge(was.rounds, now.rounds, day)
}

proof fn same_charge(was: [Round], now: [Round], day: Int) {
  require was.size == now.size
  require every at, round in was { now[at] == round or history.is_taken_back(round, now[at]) }
  claim charge_for(now, day) == charge_for(was, day)

  if was.size > 0 { same_charge(was[..was.size - 1], now[..now.size - 1], day) }
}

spec fn none_approved(rounds: [Round], count: Int) -> Bool {
  every at, round in rounds {
    if at < count { not round.is_approved() }
  }
}

spec fn start_of(past: History, at: Int, today: Date) -> Int {
  (if 0 <= at < past.rounds.size { past.rounds[at].sent } else { today }).day_number()
}

proof fn round_adds_up(past: History, at: Size, first: Int, today: Date) {
  require past.ends_by(today) and at < past.rounds.size and first <= start_of(past, at, today)

  spec start = start_of(past, at, today)
  spec end = start_of(past, at + 1, today)
  claim start <= end
  claim count_days(past.rounds, :customer, first, end)
    == count_days(past.rounds, :customer, first, start) + in_round(past, at, today).customer
  claim count_days(past.rounds, :supplier, first, end)
    == count_days(past.rounds, :supplier, first, start) + in_round(past, at, today).supplier

  round = past.rounds[at]
  returned = if round.review is some(review) { review.returned.day_number() } else { end }
  afterward: Charge = if round.is_approved() { :nobody } else { :supplier }
  prove every day in start..end {
    charge_for(past.rounds, day) == if day < returned { :customer } else { afterward }
  } by {
    charge_in_round(past.rounds, at, day)
  }

  count_stretch(past.rounds, :customer, first, start, returned)
  count_stretch(past.rounds, afterward, first, returned, end)
}

// Later rounds have no say in a day that came before them.
proof fn charge_in_round(rounds: [Round], at: Size, day: Int) {
  require at < rounds.size
  require every next in 1..rounds.size {
    rounds[next - 1].sent.day_number() <= rounds[next].sent.day_number()
  }

  require if at + 1 < rounds.size { day < rounds[at + 1].sent.day_number() }
  claim charge_for(rounds, day) == charge_for(rounds[..at + 1], day)
  claim if at + 1 < rounds.size { day < rounds[rounds.size - 1].sent.day_number() }

  if at + 1 < rounds.size { charge_in_round(rounds[..rounds.size - 1], at, day) }
}

// A stretch of days with one charge adds its length to that count alone.
proof fn count_stretch(rounds: [Round], charge: Charge, first: Int, from: Int, to: Int) {
  require first <= from <= to
  require every day in from..to { charge_for(rounds, day) == charge }
  decreases to - from
  claim every counted: Charge {
    count_days(rounds, counted, first, to)
      == count_days(rounds, counted, first, from) + if counted == charge { to - from } else { 0 }
  }

  if from < to { count_stretch(rounds, charge, first, from, to - 1) }
}

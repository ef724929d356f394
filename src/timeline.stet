// When each revision of a document really changed hands. The ledger only has the day on which a
// bundle was issued, and dispatches.csv may say that it went out later. Days and due dates are
// counted from a Timeline, which can't be made without those dates.
import time { Date }
import ./history { History, Review, Round }

// The days on which bundles really went out, by transmittal number.
pub type Dispatches = Map<Size, Date>

// One revision's trip to the customer and back.
pub data Trip {
  revision: Text,
  transmittal: Size,
  sent: Date,
  review_days: u16?,  // The period on its cover sheet, which an older ledger lacks.
  review: Review?,
}

pub fn Trip.is_approved(self) -> Bool { @review is some(review) and review.verdict == :approved }

// The day on which this revision last changed hands.
pub fn Trip.last_moved(self) -> Date { @review?.returned else @sent }

pub type Timeline { pub readonly trips: List<Trip> }
  // Nothing comes back before it was sent.
  claim every trip in @trips { trip.sent.day_number() <= trip.last_moved().day_number() }
  // The sides take turns: a revision goes out only once the one before it has come back.
  claim every at in 1..@trips.size {
    @trips[at - 1].review is not none
      and @trips[at - 1].last_moved().day_number() <= @trips[at].sent.day_number()
  }

// Whether all of it had happened by this date.
pub fn Timeline.ends_by(self, date: Date) -> Bool {
  latest = @trips.last() else return true
  latest.last_moved().day_number() <= date.day_number()
}

// The bundle's date if it has one, or the day of the withdrawal if that came first.
pub spec fn counts_as_sent(round: Round, dispatches: Dispatches) -> Date {
  sent = dispatches.get(round.transmittal) else return round.issued
  review = round.review else return sent
  if review.verdict == :withdrawn and review.returned.day_number() < sent.day_number() {
    review.returned
  } else {
    sent
  }
}

// Each revision has the date on which it counts as sent, and is otherwise as the ledger has it.
pub spec fn is_timeline_of(dated: Timeline, past: History, dispatches: Dispatches) -> Bool {
  dated.trips.size == past.rounds.size and every at, round in past.rounds {
    dated.trips[at] == Trip {
      revision: round.revision,
      transmittal: round.transmittal,
      sent: counts_as_sent(round, dispatches),
      review_days: round.review_days,
      review: round.review,
    }
  }
}

pub fn Timeline.new(past: History, dispatches: Dispatches) -> Timeline {
  require dates_are_possible(past, dispatches)

  claim is_timeline_of(result, past, dispatches)

  trips = past.rounds.map(round => Trip {
    revision: round.revision,
    transmittal: round.transmittal,
    sent: sent_with_bundle(round, bundle_date(round, dispatches)),
    review_days: round.review_days,
    review: round.review,
  })

  Timeline { trips }
}

// Whether every revision could have gone out on its bundle's date.
pub fn dates_are_possible(past: History, dispatches: Dispatches) -> Bool {
  claim if dispatches.is_empty() { result }

  past.rounds.all(round => could_go_out(round, bundle_date(round, dispatches)))
}

// With this date for its bundle, it's sent neither before it was issued nor after its return.
pub fn could_go_out(round: Round, date: Date) -> Bool {
  sent = sent_with_bundle(round, date)
  round.issued <= sent <= (round.review?.returned else sent)
}

fn bundle_date(round: Round, dispatches: Dispatches) -> Date {
  dispatches.get(round.transmittal) else round.issued
}

// If its bundle went out on this date. A withdrawal before then leaves the customer no days.
fn sent_with_bundle(round: Round, date: Date) -> Date {
  if round.review?.verdict != :withdrawn { return date }
  if round.last_date() < date { round.last_date() } else { date }
}

// A plain model of SPEC.md and NOTES.md, for one drawing. It uses none of the program's code.
// story.tests lives through a project with it, day by day, beside the real program.

pub type Holder = nobody | customer | supplier
pub type Outcome = approved | conditional | rejected | withdrawn
pub data Decision { outcome: Outcome, returned: Int }

// A comment's revision and number.
pub data Label { revision: Int, number: Int }

// A review sheet with one row.
pub type Paper = verdict(revision: Int, Decision) | comment(Label, text: Text)

pub data Trip {
  revision: Int,
  file: Text,
  sent: Int,
  review_days: Int,
  bundle: Int,
  answered: Map<Label, Text>,
  decision: Decision?,
}

pub data Drawing {
  name: Text,

  // What's in the project's folder.
  review_days: Int,
  resubmit_days: Int = 2,
  is_on_list: Bool = true,
  accepted_by: List<Text> = [],  // The steps that accept a go-ahead on it.
  listed: Int = 1,
  file: Text? = "first draft",
  papers: Map<Text, Paper> = Map(),  // By path.
  answers: Map<Label, Text> = Map(),

  // What the runs have learned.
  trips: List<Trip> = [],
  comments: Map<Label, Text> = Map(),
  holders: List<Holder> = [:nobody],  // Who has it on each day, from day 1 to today.
}

pub fn Drawing.today(self) -> Int { @holders.size }

pub fn Drawing.holder(self) -> Holder { @holders[@today() - 1] }

pub fn Drawing.pass_night(edit self) { @holders.push(@holder()) }

// The customer's days and the supplier's, from the day `from` up to the day `to`.
pub fn Drawing.days_held(self, from: Int, to: Int) -> (Int, Int) {
  ended = @holders[from - 1..to - 1]
  (ended.count(holder => holder == :customer), ended.count(holder => holder == :supplier))
}

fn Drawing.hand_over(edit self, from: Int, side: Holder) {
  for day in from..=@today() { @holders[day - 1] = side }
}

// As if each bundle in `dates` had been issued on its day there. While it waited, the drawing
// stayed with whoever had it before. A revision stops waiting when it's withdrawn.
pub fn Drawing.as_dispatched(self, dates: Map<Int, Int>) -> Drawing {
  var delayed = copy self, side: Holder = :nobody
  for at, trip in @trips {
    var sent = trip.sent
    while sent < (dates.get(trip.bundle) else trip.sent)
        and trip.decision != Decision { outcome: :withdrawn, returned: sent } {
      delayed.holders[sent - 1] = side
      sent += 1
    }

    delayed.trips[at].sent = sent
    side = if trip.is_approved() { :nobody } else { :supplier }
  }

  delayed
}

// Whether this drawing shows that the bundle can't have gone out on that day.
pub fn Drawing.rules_out(self, bundle: Int, sent: Int) -> Bool {
  trip = @trips.first_where(each => each.bundle == bundle) else return false
  if sent < trip.sent or sent > @today() { return true }
  trip.decision is some(decision) and decision.outcome != :withdrawn and sent > decision.returned
}

pub fn Trip.is_approved(self) -> Bool { @decision?.outcome == :approved }

pub fn Drawing.is_approved(self) -> Bool {
  @trips.last() is some(trip)
    and trip.is_approved()
    and trip.revision == @listed
    and @file == trip.file
}

pub fn Drawing.open_comments(self) -> List<Label> {
  closed = @trips.filter(trip => trip.is_approved()).flat_map(trip => trip.answered.keys())
  @comments.keys().filter(label => not closed.has(label))
}

pub fn Drawing.is_answered(self, label: Label) -> Bool {
  cell = @answers.get(label) else return false
  not (cell.words().count() == 1 and cell.bytes is ['#', second, ..] and second.is_letter())
}

// The trip that has a go-ahead, and its state in the report's words.
pub fn Drawing.go_ahead(self) -> (Trip, Text)? {
  var given: Trip? = none, is_revoked = false
  for trip in @trips {
    decision = trip.decision else continue
    match decision.outcome {
      :conditional => {
        given = trip
        is_revoked = false
      }
      :approved => given = none
      :rejected => is_revoked = true
      :withdrawn => {}
    }
  }

  trip = try given
  if is_revoked { return (trip, "REVOKED") }
  if @open_comments().any(label => not @is_answered(label)) { return (trip, "SUSPENDED") }
  (trip, "in force")
}

// The last day for resubmitting, if the supplier is to be reminded of one.
pub fn Drawing.resubmit_by(self) -> Int? {
  (trip, state) = try @go_ahead()
  if state == "REVOKED" or @holder() != :supplier { return none }
  (try trip.decision).returned + @resubmit_days
}

// Whether it holds up a step that needs it.
pub fn Drawing.blocks(self, step: Str) -> Bool {
  not @is_approved() and not (@go_ahead() is some((_, "in force")) and @accepted_by.has(step))
}

// Sends the listed revision if it may go, and says whether it did.
pub fn Drawing.send(edit self, bundle: Int) -> Bool {
  if not @is_on_list { return false }
  file = @file else return false
  if file.is_empty() or @holder() == :customer { return false }
  if @trips.any(trip => trip.revision == @listed or trip.file == file) { return false }
  if not @open_comments().all(label => @is_answered(label)) { return false }

  answered = Map.of(@open_comments(), label => (label, copy @answers[label]))
  @trips.push(Trip {
    revision: @listed,
    file,
    sent: @today(),
    review_days: @review_days,
    bundle,
    answered,
    decision: none,
  })

  @hand_over(@today(), :customer)
  true
}

// The last day of a review that's under way, by its cover sheet or the list, whichever is later.
pub fn Drawing.due(self, trip: Trip) -> Int { trip.sent + max(trip.review_days, @review_days) }

// The day on which the listed revision would be approved, if the supplier lost no time and the
// customer took all of it.
pub fn Drawing.expected_approval(self) -> Int {
  if @holder() != :customer { return @today() + @review_days }
  trip = @trips[@trips.size - 1]
  due = @due(trip)
  back = if due < @today() { @today() + due - trip.sent } else { due }
  if trip.revision == @listed { back } else { back + @review_days }
}

// The days since it last changed hands, unless the clock has stopped.
pub fn Drawing.waited(self) -> Int? {
  if @holder() == :nobody { return none }
  trip = @trips[@trips.size - 1]
  @today() - (trip.decision?.returned else trip.sent)
}

pub fn Drawing.forget_latest_review(edit self) {
  edit trip = @trips[@trips.size - 1]
  trip.decision = none
  (revision, sent) = (trip.revision, trip.sent)
  @comments.retain((label, _) => label.revision != revision)
  @hand_over(sent, :customer)
}

// A go-ahead on an earlier revision becomes a rejection if a sheet has one on the same day.
pub fn Drawing.take_back_go_aheads(edit self) {
  for at in 0..@trips.size - 1 {
    edit trip = @trips[at]
    some(Decision { outcome: :conditional, returned }) = trip.decision else continue
    rejection = Decision { outcome: :rejected, returned }
    if @papers.values().has(:verdict(trip.revision, rejection)) { trip.decision = rejection }
  }
}

// Learns from the review sheets, and returns the paths of those that contradict what's known.
pub fn Drawing.read_papers(edit self) -> List<Text> {
  var wrong = List<Text>()
  for path, paper in copy @papers {
    if paper is :verdict(revision, decision) and not @learn_verdict(revision, decision) {
      wrong.push(path)
    }
  }

  for path, paper in copy @papers {
    if paper is :comment(label, text) and not @learn_comment(label, text) { wrong.push(path) }
  }

  wrong
}

fn Drawing.learn_verdict(edit self, revision: Int, decision: Decision) -> Bool {
  edit trip = @trips.first_where(each => each.revision == revision) else return false
  if trip.decision is some(known) { return known == decision }
  trip.decision = decision
  @hand_over(decision.returned, if decision.outcome == :approved { :nobody } else { :supplier })
  true
}

fn Drawing.learn_comment(edit self, label: Label, text: Str) -> Bool {
  @trips.any(trip => trip.revision == label.revision and trip.decision is not none)
    and lines_of(@comments.get_or_insert(label, text)) == lines_of(text)
}

// A comment is its lines, whatever ends them.
pub fn lines_of(text: Str) -> List<Text> {
  text.split_text("\r\n")
    .list()
    .flat_map(part => part.split('\r').list())
    .flat_map(part => part.split('\n').map(line => "{line}"))
}

// A project as it stands on one day: which steps are released, and what to chase first.
import time { Date, days_between }
import ./answering { AnswersByDocument, answers_for }
import ./document { Document, Standing }
import ./go_ahead { GoAhead }
import ./history { Comment, CommentId }
import ./ledger { Ledger }
import ./timeline { Dispatches, Timeline, Trip }
import ./transmittal { Contract }

// A manufacturing step, and the numbers of the documents that have to be approved before it starts.
pub data Step {
  name: Text,
  start: Date,
  needs: List<Text>,
  accepts_go_ahead: Set<Text> = Set(),  // For these documents, a go-ahead will do.
}

pub data Project {
  today: Date,
  contract: Contract,
  documents: Map<Text, Document>,
  steps: List<Step>,
  answers: AnswersByDocument,
  book: Ledger,

  // These stay out of the ledger, so that removing one brings back the day of the run.
  dispatches: Dispatches = Map(),
}

// Each document is filed under its own number, so a step can't be released by another's approval.
pub spec fn is_by_number(documents: Map<Text, Document>) -> Bool {
  every number, listed in documents { listed.number == number }
}

pub fn Project.timeline_of(self, number: Str) -> Timeline {
  claim timeline.is_timeline_of(result, @book.history_of(number), @dispatches)

  Timeline(@book.history_of(number), @dispatches)
}

pub fn Project.standing(self, listed: Document) -> Standing {
  listed.standing(@book.history_of(listed.number), answers_for(@answers, listed.number))
}

pub fn Project.go_ahead(self, listed: Document) -> GoAhead? {
  go_ahead.find(@book.history_of(listed.number), answers_for(@answers, listed.number))
}

spec fn Project.has_approval(self, number: Str) -> Bool {
  @documents.get(number) is some(listed)
    and document.has_approval(listed, @book.history_of(listed.number))
}

fn Project.unapproved(self, step: Step) -> List<Text> {
  claim result.is_empty() == step.needs.all(number => @has_approval(number))
  claim every number in step.needs { result.has(number) == not @has_approval(number) }

  step.needs.filter(
    number => not (@documents.get(number) is some(listed) and @standing(listed) is :approved)
  )
}

spec fn Project.has_accepted_go_ahead(self, step: Step, number: Str) -> Bool {
  step.accepts_go_ahead.has(number)
    and @documents.get(number) is some(listed)
    and go_ahead.is_in_force(@book.history_of(listed.number), answers_for(@answers, listed.number))
}

fn Project.may_go_ahead(self, step: Step, number: Str) -> Bool {
  claim result == @has_accepted_go_ahead(step, number)

  step.accepts_go_ahead.has(number)
    and @documents.get(number) is some(listed)
    and @go_ahead(listed)?.state == :in_force
}

pub type StepState = released | conditional | blocked(blockers: List<Text>)

pub fn Project.state_of(self, step: Step) -> StepState {
  claim (result is :released) == step.needs.all(number => @has_approval(number))
  claim (result is :released | :conditional)
    == step.needs.all(number => @has_approval(number) or @has_accepted_go_ahead(step, number))

  // It waits for the documents that block it, and for no others.
  claim if result is :blocked(blockers) {
    blockers.all(number => step.needs.has(number)) and every number in step.needs {
      blockers.has(number) == not (@has_approval(number) or @has_accepted_go_ahead(step, number))
    }
  }

  unapproved = @unapproved(step)
  if unapproved.is_empty() { return :released }
  blockers = unapproved.filter(number => not @may_go_ahead(step, number))
  if blockers.is_empty() { :conditional } else { :blocked(blockers) }
}

// Dispatch dates have no say in what's approved or ready to bundle, or in which steps may start.
pub proof fn dates_decide_nothing(state: Project, listed: Document, step: Step) {
  spec undated = Project { ..state, dispatches: Map() }

  claim state.standing(listed) == undated.standing(listed)
  claim state.state_of(step) == undated.state_of(step)
}

// The listed documents, and then those that have been sent and taken off the list.
pub fn Project.all_numbers(self) -> List<Text> {
  @documents.keys() + @book.histories.keys().filter(number => not @documents.has(number))
}

fn Project.has_answer(self, number: Str, id: CommentId) -> Bool {
  answers_for(@answers, number).has(id)
}

pub data OpenComment { document: Text, comment: Comment, is_answered: Bool }

spec fn Project.shows_unanswered(
  self,
  shown: [OpenComment],
  number: Text,
  comments: [Comment],
) -> Bool {
  every comment in comments {
    history.is_settled(@book.history_of(number), comment)
      or @has_answer(number, comment.id)
      or shown.has(OpenComment { document: number, comment, is_answered: false })
  }
}

// It's recorded and open, and if it has an answer, its document is listed.
spec fn Project.may_show(self, shown: OpenComment) -> Bool {
  past = @book.history_of(shown.document)
  past.comments.has(shown.comment)
    and not history.is_settled(past, shown.comment)
    and shown.is_answered == @has_answer(shown.document, shown.comment.id)
    and (@documents.has(shown.document) or not shown.is_answered)
}

// Leaves out the answered comments of documents that are off the list.
pub fn Project.open_comments(self) -> List<OpenComment> {
  // No recorded comment that's open and unanswered is lost, whatever has become of its document.
  claim every number, past in @book.histories { @shows_unanswered(result, number, past.comments) }
  claim result.all(each => @may_show(each))

  var shown = List<OpenComment>()
  numbers = @all_numbers()
  for at, number in numbers {
    invariant shown.all(each => @may_show(each))
    invariant every done in numbers[..at] {
      @shows_unanswered(shown, done, @book.history_of(done).comments)
    }

    spec before = shown
    comments = @book.history_of(number).open_comments()
    for next, comment in comments {
      invariant shown.all(each => @may_show(each))
      invariant before.all(each => shown.has(each))
      invariant @shows_unanswered(shown, number, comments[..next])

      is_answered = @has_answer(number, comment.id)
      if is_answered and not @documents.has(number) { continue }
      shown.push(OpenComment { document: number, comment, is_answered })
    }
  }

  shown
}

// A document that isn't approved.
pub data Chase {
  listed: Document,
  blocks: List<Text>,  // The names of the steps that it blocks, with the earliest first.
  slack: Int?,         // The days to spare before that step, if there is one.
  waited: Int?,        // The days since it last changed hands, if it has.
}

// A lower rank is more urgent.
fn Chase.rank(self) -> (Bool, Int, Int, Int) {
  (@slack is none, @slack else 0, -(@waited else 0), -@blocks.size)
}

// The least slack comes first, and a document that blocks no step comes last. A tie goes to the
// longer wait, and then to the document that blocks more steps.
spec fn is_as_urgent(first: Chase, second: Chase) -> Bool {
  if first.slack != second.slack {
    return first.slack is some(days) and (second.slack is none or days < (second.slack else days))
  }

  (first_wait, second_wait) = (first.waited else 0, second.waited else 0)
  first_wait > second_wait
    or (first_wait == second_wait and first.blocks.size >= second.blocks.size)
}

pub fn Project.chase_list(self) -> List<Chase> {
  // Every document that lacks approval is chased, and no other.
  claim every _, listed in @documents {
    document.has_approval(listed, @book.history_of(listed.number))
      or result.any(chase => chase.listed.number == listed.number)
  }

  claim every chase in result {
    not document.has_approval(chase.listed, @book.history_of(chase.listed.number))
  }

  claim every at in 1..result.size { is_as_urgent(result[at - 1], result[at]) }

  steps = @steps.sorted_by(step => step.start)
  var steps_by_need = Map<Text, List<Size>>()
  for at, step in steps {
    for number in step.needs {
      if not @may_go_ahead(step, number) { steps_by_need.get_or_insert(number, []).push(at) }
    }
  }

  var list = List<Chase>()
  for number, listed in @documents {
    if @standing(listed) is :approved { continue }
    dated = @timeline_of(number)
    blocked = steps_by_need.get(number) else []
    days_left = blocked.first().map(at => days_between(@today, steps[at].start))
    list.push(Chase {
      listed,
      blocks: blocked.map(at => copy steps[at].name),
      slack: days_left.map(left => left - days_to_approval(listed, dated, @today)),
      waited: days_waited(dated, @today),
    })
  }

  list.sorted_by(chase => chase.rank())
}

// The list can extend a review that's under way, but can't shorten it.
fn review_period(listed: Document, trip: Trip) -> Int {
  max(listed.review_days, trip.review_days else listed.review_days)
}

// The review is overdue if this is negative.
pub fn days_until_due(listed: Document, trip: Trip, today: Date) -> Int {
  spec elapsed = today.day_number() - trip.sent.day_number()

  // It's overdue exactly when both the list's period and the cover sheet's have run out.
  claim (result < 0) == (elapsed > listed.review_days and elapsed > (trip.review_days else 0))

  review_period(listed, trip) - days_between(trip.sent, today)
}

// The customer has the whole period from the day that the bundle went out, and no date makes a
// review overdue sooner than it would have been without one.
pub proof fn never_overdue_early(state: Project, listed: Document) {
  require timeline.dates_are_possible(state.book.history_of(listed.number), state.dispatches)

  claim every at, trip in state.timeline_of(listed.number).trips {
    if days_until_due(listed, trip, state.today) < 0 {
      round = state.book.history_of(listed.number).rounds[at]
      sent = timeline.counts_as_sent(round, state.dispatches)
      period = max(listed.review_days, round.review_days else 0)
      state.today.day_number() > max(sent.day_number(), round.issued.day_number()) + period
    }
  }
}

// Supposes that the supplier sends the revision at once, and that the customer approves it on the
// last day of the review period. An overdue review may not even have begun, so it gets a whole
// period again. Otherwise it would look less urgent than one that's on time.
fn days_to_approval(listed: Document, dated: Timeline, today: Date) -> Int {
  latest = dated.trips.last() else return listed.review_days
  if latest.review is not none { return listed.review_days }

  left = days_until_due(listed, latest, today)
  remaining = if left < 0 { review_period(listed, latest) } else { left }
  if latest.revision == listed.revision { remaining } else { remaining + listed.review_days }
}

// Nobody has been kept waiting since an approval.
fn days_waited(dated: Timeline, today: Date) -> Int? {
  latest = try dated.trips.last()
  if latest.is_approved() { none } else { days_between(latest.last_moved(), today) }
}

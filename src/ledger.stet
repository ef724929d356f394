// All that's remembered from one run to the next.
import json { Json }
import time { Date }
import ./answering { Answers, AnswersByDocument, answers_for }
import ./cell_text
import ./document { Document }
import ./history { Comment, Except, History, Review, Round }
import ./transmittal { Contract, Item, Transmittal }

// Transmittal n's cover sheet is `covers[n - 1]`. It's kept as text, so that neither a new title in
// the document list nor a new layout in a later version of this program can change it.
pub type Ledger { pub readonly histories: Map<Text, History>, pub readonly covers: List<Text> }
  // An issued cover sheet never changes, and keeps its number.
  claim every method { keeps_covers(old self, self) }
  claim every method except [forget_latest_review, take_back_go_ahead] {
    remembers_all(old self, self)
  }

pub Ledger is Json { is_saved = true }

pub spec fn keeps_covers(was: Ledger, now: Ledger) -> Bool {
  was.covers.size <= now.covers.size and every at, cover in was.covers { now.covers[at] == cover }
}

// No submission, verdict or comment has changed or gone.
pub spec fn remembers_all(was: Ledger, now: Ledger) -> Bool {
  every number, past in was.histories {
    now.histories.get(number) is some(later) and history.remembers(past, later, Except {})
  }
}

pub fn Ledger.new() -> Ledger { Ledger { histories: Map(), covers: [] } }

pub fn Ledger.history_of(self, number: Str) -> History {
  claim if @histories.get(number) is some(past) {
    result == past
  } else {
    result.rounds.is_empty() and result.comments.is_empty()
  }

  @histories.get(number) else History.new()
}

// The number of an issued transmittal, which is written as T-0002, t-0002 or 2.
pub fn Ledger.find_transmittal(self, name: Str) -> Size? {
  number = try (transmittal.number_of(name.upper_ascii()) else name.to_int())
  if 1 <= number <= @covers.size { number } else { none }
}

// The two ledgers agree on every document but this one.
pub spec fn keeps_others(was: Ledger, now: Ledger, number: Str) -> Bool {
  every other: Text {
    other == number or now.histories.get(other) == was.histories.get(other)
  }
}

// The date of the latest submission or return.
pub fn Ledger.last_date(self) -> Date? {
  @histories.filter_map((_, past) => past.rounds.last()?.last_date()).max()
}

pub fn Ledger.record_review(edit self, number: Str, revision: Str, review: Review) {
  spec was = (old self).history_of(number)

  // A review that fits is entered under the document that it names, and under no other.
  claim keeps_others(old self, self, number)
  claim succeeds == history.review_fits(was, revision, review)
  claim if succeeds {
    history.gains_review(was, @history_of(number), revision, review)
  } else {
    self == old self
  }

  edit past = @histories.get(number) else fail history.Mismatch.never_sent
  past.record_review(revision, review)
}

pub fn Ledger.record_comment(edit self, number: Str, comment: Comment) {
  spec was = (old self).history_of(number)

  // A comment that fits is entered under the document that it names, and under no other.
  claim keeps_others(old self, self, number)
  claim succeeds == history.comment_fits(was, comment)
  claim if succeeds {
    history.gains_comment(was, @history_of(number), comment)
  } else {
    self == old self
  }

  edit past = @histories.get(number) else fail history.Mismatch.never_sent
  past.record_comment(comment)
}

// Returns false if the document has never been sent.
pub fn Ledger.forget_latest_review(edit self, number: Str) -> Bool {
  spec was = (old self).history_of(number)

  claim result == (old @histories).has(number)
  claim keeps_others(old self, self, number)
  claim history.loses_latest_review(was, @history_of(number))

  // Forgetting can't by itself release a step, or let a revision past the comments that have gone.
  claim every listed: Document, answers: Answers {
    was.rounds.is_empty()
      or not (document.has_approval(listed, @history_of(number))
        or document.is_eligible(listed, @history_of(number), answers))
  }

  edit past = @histories.get(number) else return false
  past.forget_latest_review()
  true
}

// Does nothing unless the revision is recorded as conditional on that day.
pub fn Ledger.take_back_go_ahead(edit self, number: Str, revision: Str, returned: Date) {
  claim keeps_others(old self, self, number)
  claim history.takes_back((old self).history_of(number), @history_of(number), revision, returned)

  edit past = @histories.get(number) else return
  past.take_back_go_ahead(revision, returned)
}

spec fn answers_every_comment(item: Item, past: History) -> Bool {
  every comment in past.comments {
    history.is_settled(past, comment) or history.replies_to(item.replies, comment)
  }
}

// The item is the listed revision with its file, and carries the supplier's own answers.
spec fn describes(item: Item, listed: Document, answers: Answers) -> Bool {
  item.document == listed.number
    and item.title == listed.title
    and item.revision == listed.revision
    and item.file == listed.file
    and listed.content == :present(item.sha256)
    and item.review_days == listed.review_days
    and item.replies.all(reply => answers.get(reply.comment.id) == reply.answer)
}

// The item has been added to its document's history as the latest revision, with no review yet.
spec fn is_entered(was: Ledger, now: Ledger, issued: Transmittal, item: Item) -> Bool {
  before = was.history_of(item.document)
  round = Round {
    revision: item.revision,
    sha256: item.sha256,
    transmittal: issued.number,
    issued: issued.date,
    review_days: item.review_days,
    replies: item.replies,
    review: none,
  }

  now.histories.get(item.document) is some(past)
    and past.rounds == before.rounds + [round]
    and past.comments == before.comments
}

fn item_for(listed: Document, past: History, answers: Answers) -> Item? {
  claim (result is not none) == document.is_eligible(listed, past, answers)
  claim if result is some(item) {
    describes(item, listed, answers) and answers_every_comment(item, past)
  }

  :ready(sha256) = listed.standing(past, answers) else return none
  Item {
    document: listed.number,
    title: listed.title,
    revision: listed.revision,
    file: listed.file,
    sha256,
    review_days: listed.review_days,
    replies: answering.replies(past, answers),
  }
}

// Bundles the eligible revisions under the next number, or returns none if there aren't any. The
// documents have to have different numbers, and `today` can't be before `last_date`.
pub fn Ledger.issue(
  edit self,
  contract: Contract,
  documents: [Document],
  answers: AnswersByDocument,
  today: Date,
) -> Transmittal? {
  // A revision with unanswered comments is never bundled.
  claim if result is some(issued) {
    every item in issued.items {
      answers_every_comment(item, (old self).history_of(item.document))
    }
  }

  // Nor does a spreadsheet's error go out as an answer. CoverText rules it out in the other cells.
  claim if result is some(issued) {
    every item in issued.items {
      item.replies.all(reply => not cell_text.is_spreadsheet_error(reply.answer))
    }
  }

  // Only eligible revisions are bundled, as they're listed.
  claim if result is some(issued) {
    every item in issued.items {
      any listed in documents {
        describes(item, listed, answers_for(answers, listed.number))
          and document.is_eligible(
            listed,
            (old self).history_of(listed.number),
            answers_for(answers, listed.number),
          )
      }
    }
  }

  // No eligible revision is left behind.
  claim every listed in documents {
    if document.is_eligible(
      listed,
      (old self).history_of(listed.number),
      answers_for(answers, listed.number),
    ) {
      result is some(issued)
        and issued.items.any(
          item => item.document == listed.number and item.revision == listed.revision
        )
    }
  }

  // The customer has seen neither the revision nor the file before.
  claim if result is some(issued) {
    every item in issued.items {
      (old self).history_of(item.document).rounds
        .all(round => round.revision != item.revision and round.sha256 != item.sha256)
    }
  }

  // Each revision is entered under its own document as issued today, and the others are left alone.
  claim if result is some(issued) {
    issued.date == today
      and issued.items.all(item => is_entered(old self, self, issued, item))
      and every number: Text {
        issued.items.any(item => item.document == number)
          or @histories.get(number) == (old @histories).get(number)
      }
  }

  // The cover sheet that's kept is this bundle's.
  claim if result is some(issued) { @covers.last() == issued.cover_sheet(contract) }

  // The numbers have no gaps and no repeats.
  claim if result is some(issued) {
    issued.number == @covers.size and @covers.size == old @covers.size + 1
  } else {
    identical(self, old self)
  }

  items = documents.filter_map(
    listed => item_for(listed, @history_of(listed.number), answers_for(answers, listed.number))
  )
  if items.is_empty() { return none }

  issued = Transmittal { number: @covers.size + 1, date: today, items }
  for at, item in issued.items {
    invariant issued.items[..at].all(done => is_entered(old self, self, issued, done))
    invariant every number: Text {
      issued.items[..at].any(done => done.document == number)
        or @histories.get(number) == (old @histories).get(number)
    }

    // allow(slow-guard): a document has few revisions and comments
    @histories.get_or_insert(item.document, History.new()).submit(Round {
      revision: item.revision,
      sha256: item.sha256,
      transmittal: issued.number,
      issued: today,
      review_days: item.review_days,
      replies: item.replies,
    })
  }

  @covers.push(issued.cover_sheet(contract))
  issued
}

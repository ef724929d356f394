// `--reread DOCUMENT` corrects reviews that the ledger has recorded, in two ways:
// - The document's latest review is forgotten, so that the sheets can give it afresh.
// - An earlier go-ahead is taken back, if a sheet now has a rejection in its place.
//
// Both come before the sheets are recorded in the usual way. A comment that's missing after that
// gets a warning, and the run issues no bundle.
import time { Date }
import ./cell_text { to_code }
import ./history { Comment, Except, History, Mismatch, Verdict }
import ./ledger { Ledger }
import ./references { revision_in }
import ./refused
import ./sheet { Row }

// The documents to reread, as they were typed and as the ledger has them.
pub type Selection { typed: List<Text>, pub readonly numbers: List<Text> }
  claim @numbers.size == @typed.size

pub fn Selection.new(typed: [Text]) -> Selection {
  claim result.numbers == typed.map(name => to_code(name))

  Selection { typed, numbers: typed.map(name => to_code(name)) }
}

// Nothing has changed or gone, except that these documents' go-aheads may have been taken back.
pub spec fn changes_only_go_aheads(was: Ledger, now: Ledger, numbers: [Text]) -> Bool {
  every number, past in was.histories {
    now.histories.get(number) is some(later)
      and history.remembers(past, later, Except { go_aheads: numbers.has(number) })
  }
}

// The same, except that the verdict and comments of their latest revisions may also change or go.
pub spec fn changes_only_latest_reviews_and_go_aheads(
  was: Ledger,
  now: Ledger,
  numbers: [Text],
) -> Bool {
  every number, past in was.histories {
    latest = if numbers.has(number) { past.rounds.last()?.revision } else { none }
    now.histories.get(number) is some(later) and history.remembers(past, later, Except {
      review_of: latest,
      go_aheads: numbers.has(number),
    })
  }
}

pub fn forget_latest_reviews(selected: Selection, edit book: Ledger) {
  claim book.covers == old book.covers
  claim changes_only_latest_reviews_and_go_aheads(old book, book, selected.numbers)

  for at, number in selected.numbers {
    // Without this, the claim above takes a long search.
    invariant changes_only_latest_reviews_and_go_aheads(old book, book, selected.numbers)

    if not book.forget_latest_review(number) { fail refused.never_sent(selected.typed[at]) }
  }
}

// Call this before recording the rows, so that one that still says conditional is the mistake.
pub fn take_back_go_aheads(selected: Selection, rows: [Row], edit book: Ledger) {
  claim book.covers == old book.covers
  claim changes_only_go_aheads(old book, book, selected.numbers)

  if selected.numbers.is_empty() { return }
  for row in rows {
    invariant changes_only_go_aheads(old book, book, selected.numbers)

    (number, revision, returned) = rejection_in(row, book) else continue
    if selected.numbers.has(number) { book.take_back_go_ahead(number, revision, returned) }
  }
}

// The document, revision and day of the row's rejection. A row that can't be read is passed over
// here, and reported when it's recorded.
fn rejection_in(row: Row, book: Ledger) -> (Text, Text, Date)? {
  if Verdict.from_name(row.text("verdict").lower_ascii()) != :rejected { return none }
  (row.code("document"), revision_in(row, book), row.date("returned")) catch _ { return none }
}

// Whether rereading the document would correct the record that a row contradicts.
pub fn could_correct(mismatch: Mismatch, past: History, revision: Str) -> Bool {
  is_latest = past.rounds.last()?.revision == revision
  match mismatch {
    :other_review(recorded, offered) => is_latest or offered.takes_back(recorded)
    :other_text(_) => is_latest
    :never_sent | :returned_before_issued(_) | :no_verdict => false
  }
}

// Every comment is still there, word for word.
pub spec fn keeps_comments(was: Ledger, now: Ledger) -> Bool {
  every number, past in was.histories {
    every comment in past.comments {
      now.histories.get(number) is some(later) and later.has_comment(comment)
    }
  }
}

// The comments that have gone or changed, each with its document's number.
pub fn dropped_comments(was: Ledger, now: Ledger) -> List<(Text, Comment)> {
  claim result.is_empty() == keeps_comments(was, now)

  was.histories.keys().flat_map(number => {
    later = now.history_of(number)
    was.history_of(number).comments
      .filter(comment => not later.has_comment(comment))
      .map(comment => (copy number, copy comment))
  })
}

pub fn warn_of_dropped_comments(was: Ledger, now: Ledger, edit warnings: List<Text>) {
  for (number, comment) in dropped_comments(was, now) {
    subject = "comment {comment.id.number} on {number} revision {comment.id.revision}"
    warnings.push("--reread drops {subject}: {comment.text}")
  }
}

// Makes blank review sheets, and reads the returned ones into the ledger.
import csv
import time { Date }
import ./history { Comment, CommentId, Mismatch, Review, Verdict }
import ./ledger { Ledger }
import ./references { comment_id_in, revision_in }
import ./reread
import ./sheet { Invalid, Row, Sheet, each_row }
import ./transmittal { Transmittal }

const columns: [Str; 6] = ["document", "revision", "returned", "verdict", "comment_no", "comment"]

// It has semicolons and a byte-order mark, as a spreadsheet that's set to Norwegian expects.
pub fn blank_sheet(issued: Transmittal) -> Text {
  var writer = csv.Writer.for_people(';', [:words, :words])
  writer.write_row(columns.map(column => "{column}"))
  for item in issued.items {
    writer.write_row([item.document, item.revision, "", "", "", ""])
  }

  "\u{feff}{writer.take_text()}"
}

pub fn rows_in(sheets: [Sheet], edit problems: List<Text>) -> List<Row> {
  var rows = List<Row>()
  for returned in sheets { rows.append(returned.rows(columns, edit problems)) }
  rows
}

// A row may have a verdict, a comment or both. The verdicts are recorded first, so the order of the
// rows and of the sheets doesn't matter.
pub fn record(rows: [Row], today: Date, edit book: Ledger, edit problems: List<Text>) {
  claim book.covers == old book.covers
  claim ledger.remembers_all(old book, book)

  each_row(rows, edit problems, row => {
    invariant ledger.remembers_all(old book, book)

    if row.has("verdict") or row.has("returned") { record_verdict(row, today, edit book) }
  })

  each_row(rows, edit problems, row => {
    invariant ledger.remembers_all(old book, book)

    if row.has("comment") or row.has("comment_no") { record_comment(row, edit book) }
  })
}

fn record_verdict(row: Row, today: Date, edit book: Ledger) {
  // What's entered is the row's verdict and date, under the row's document and revision.
  claim if succeeds {
    spec named = row.code("document")
    Verdict.from_name(row.text("verdict").lower_ascii()) is some(verdict)
      and ledger.keeps_others(old book, book, named)
      and history.gains_review(
        (old book).history_of(named),
        book.history_of(named),
        revision_in(row, old book),
        Review { returned: row.date("returned"), verdict },
      )
  } else {
    book == old book
  }

  claim ledger.remembers_all(old book, book)

  verdict = Verdict.from_name(row.required("verdict").lower_ascii())
    else fail Invalid { message: "verdict has to be approved, conditional, rejected or withdrawn" }
  returned = row.date("returned")
  if returned > today {
    fail Invalid { message: "{returned} is after today, {today}" }
  }

  number = row.code("document")
  revision = revision_in(row, book)
  book.record_review(number, revision, Review { returned, verdict }) catch mismatch {
    fail explain(mismatch, book, number, revision)
  }
}

fn record_comment(row: Row, edit book: Ledger) {
  // What's entered is the row's comment, under the row's document.
  claim if succeeds {
    spec named = row.code("document")
    ledger.keeps_others(old book, book, named)
      and history.gains_comment((old book).history_of(named), book.history_of(named), Comment {
        id: comment_id_in(row, old book),
        text: row.text("comment"),
      })
  } else {
    book == old book
  }

  claim ledger.remembers_all(old book, book)

  number = row.code("document")
  comment = Comment { id: comment_id_in(row, book), text: row.required("comment") }
  book.record_comment(number, comment) catch mismatch {
    fail explain(mismatch, book, number, comment.id.revision)
  }
}

fn explain(mismatch: Mismatch, book: Ledger, number: Str, revision: Str) -> Invalid {
  reason: Text = match mismatch {
    :never_sent => "has never been sent"
    :returned_before_issued(issued) => "wasn't sent until {issued}"
    :other_review(known, _) => "is already recorded as {known.verdict.name} on {known.returned}"
    :no_verdict => "has a comment but no verdict"
    :other_text(known) => "already has another comment with this number: {known}"
  }

  can_reread =
    book.histories.get(number) is some(past) and reread.could_correct(mismatch, past, revision)
  advice: Text = if can_reread { " (to correct that, use --reread {number})" } else { "" }
  Invalid { message: "{number} revision {revision} {reason}{advice}" }
}

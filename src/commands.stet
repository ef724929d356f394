// Each command returns what to print.
import io
import time { Date }
import ./archive
import ./cell_text
import ./ledger { Ledger }
import ./project { Project }
import ./refused { Refused }
import ./report
import ./reread
import ./scan
import ./transmittal

pub data Request { today: Date, to_reread: reread.Selection }

pub fn run(folder: Path, request: Request, edit warnings: List<Text>) -> Text {
  // Nothing is forgotten, except the latest review and the go-aheads of a document that's reread.
  claim before archive.save(_, now) {
    last archive.load returned was
      and reread.changes_only_latest_reviews_and_go_aheads(was, now, request.to_reread.numbers)
  }

  // The ledger gains a cover sheet only once its bundle has been staged with that same sheet.
  claim before archive.save(_, now) {
    last archive.load returned was
      and if now.covers.size != was.covers.size {
        last archive.stage(_, issued, cover) returned _
          and issued.number == now.covers.size
          and now.covers == was.covers + [cover]
      }
  }

  // The bundle is chosen from the whole list and its answers, and has the run's date.
  claim before Ledger.issue(_, _, documents, answers, date) {
    last scan.read_project returned scanned
      and documents == scanned.documents.values()
      and answers == scanned.answers
      and date == request.today
  }

  // What's staged is the bundle that the ledger has entered.
  claim before archive.stage(_, staged, _) {
    last Ledger.issue returned some(issued) and issued == staged
  }

  // A bundle never appears before the ledger remembers it.
  claim before archive.publish(_, book) { archive.save(book: book) returned _ }

  _lock = io.lock("{folder}/")
  saved = archive.load(folder)
  var state = scan.read_project(folder, saved, request.today, request.to_reread, edit warnings)

  // A comment may have gone only because its sheet has, so the user gets a run to put it back.
  may_issue = reread.dropped_comments(saved, state.book).is_empty()
  if may_issue
      and state.book.issue(state.contract, state.documents.values(), state.answers, state.today)
        is some(issued) {
    archive.stage(folder, issued, state.book.covers[issued.number - 1])
  }

  archive.save(folder, state.book)
  published = archive.publish(folder, state.book)
  archive.check_covers(folder, state.book, edit warnings)
  "{announce(published, state.book.covers.size, may_issue)}\n{report.status(state)}"
}

fn announce(published: [Text], latest: Size, may_issue: Bool) -> Text {
  news = published
    .map(name => "Issued {name}. Send the folder issued/{name} to the customer.\n")
    .join("")
  if not may_issue {
    return "{news}No new bundle is issued, since --reread dropped comments. "
      + "Put back any that still stand, and run again.\n"
  }

  if not published.is_empty() { return news }

  // The run that issued the latest bundle may have been stopped before it could say so.
  reminder: Text = if latest > 0 { " The latest is issued/{transmittal.name(latest)}." } else { "" }
  "Nothing is ready for a new bundle.{reminder}\n"
}

pub fn show_status(folder: Path, request: Request, edit warnings: List<Text>) -> Text {
  report.status(inspect(folder, request, edit warnings))
}

pub fn show_history(folder: Path, name: Str, request: Request, edit warnings: List<Text>) -> Text {
  state = inspect(folder, request, edit warnings)
  number = cell_text.to_code(name)
  if not state.book.histories.has(number) { fail refused.never_sent(name) }
  report.document_history(state, number)
}

pub fn show_cover(folder: Path, name: Str) -> Text {
  _lock = io.lock("{folder}/", shared: true)
  book = archive.load(folder)
  number = book.find_transmittal(name)
    else fail Refused { problems: ["there's no transmittal {name}"] }
  book.covers[number - 1]
}

fn inspect(folder: Path, request: Request, edit warnings: List<Text>) -> Project {
  claim never uses files except [files.read, io.lock]

  _lock = io.lock("{folder}/", shared: true)
  book = archive.load(folder)
  archive.check_covers(folder, book, edit warnings)
  scan.read_project(folder, book, request.today, request.to_reread, edit warnings)
}

// Reads the files that people keep in a project's folder.
import io
import time { Date }
import ./dispatches
import ./inbox
import ./ledger { Ledger }
import ./listed_files
import ./lists
import ./project { Project }
import ./refused { Refused }
import ./renumbering
import ./reread
import ./reviews
import ./sheet { Sheet }
import ./timeline

// Brings the ledger up to date with the review sheets. Any mistake in any sheet refuses the whole
// project, since a row that can't be read may be a comment.
pub fn read_project(
  folder: Path,
  saved: Ledger,
  today: Date,
  to_reread: reread.Selection,
  edit warnings: List<Text>,
) -> Project {
  claim if succeeds { result.book.covers == saved.covers and result.today == today }

  claim if succeeds {
    reread.changes_only_latest_reviews_and_go_aheads(saved, result.book, to_reread.numbers)
  }

  claim if succeeds { project.is_by_number(result.documents) }

  // Taking a number off the list never frees its files to go out again under another.
  claim if succeeds { renumbering.keeps_numbers(result.documents, result.book) }

  // No dispatch date can make a side's days negative, even with the reviews that were just read.
  claim if succeeds {
    result.book.histories.all((_, past) => timeline.dates_are_possible(past, result.dispatches))
      and result.dispatches.all((_, sent) => sent.day_number() <= today.day_number())
  }

  // This comes first, so that a mistyped day of return doesn't limit today.
  var book = saved
  reread.forget_latest_reviews(to_reread, edit book)
  if book.last_date() is some(last) and today < last {
    fail Refused { problems: ["today can't be {today}, since the ledger goes up to {last}"] }
  }

  var problems = List<Text>()
  contract = lists.read_contract(read_sheet(folder, "project.csv"), edit problems)
  var documents = lists.read_documents(read_sheet(folder, "documents.csv"), book, edit problems)
  steps = lists.read_steps(read_sheet(folder, "steps.csv"), documents, edit problems)
  record_reviews(folder, today, to_reread, edit book, edit problems, edit warnings)
  answers = if io.exists("{folder}/answers.csv") {
    lists.read_answers(read_sheet(folder, "answers.csv"), book, documents, edit problems)
  } else {
    Map()
  }

  sent_on = if io.exists("{folder}/dispatches.csv") {
    dispatches.read_dates(read_sheet(folder, "dispatches.csv"), book, today, edit problems)
  } else {
    Map()
  }

  if not problems.is_empty() { fail Refused { problems } }

  for _, edit listed in documents {
    listed.content = listed_files.content_of(folder, listed.file)
  }

  problems.append(listed_files.sharing_problems(folder, documents))
  problems.append(renumbering.file_problems(documents, book))
  if not problems.is_empty() { fail Refused { problems } }

  reread.warn_of_dropped_comments(saved, book, edit warnings)
  Project {
    today,
    contract: contract else panic("a missing contract is a problem"),
    documents,
    steps,
    answers,
    book,
    dispatches: sent_on,
  }
}

fn record_reviews(
  folder: Path,
  today: Date,
  to_reread: reread.Selection,
  edit book: Ledger,
  edit problems: List<Text>,
  edit warnings: List<Text>,
) {
  claim book.covers == old book.covers
  claim reread.changes_only_go_aheads(old book, book, to_reread.numbers)

  sheets = inbox.review_sheets(folder, edit problems, edit warnings)
  rows = reviews.rows_in(sheets, edit problems)
  reread.take_back_go_aheads(to_reread, rows, edit book)
  reviews.record(rows, today, edit book, edit problems)
}

fn read_sheet(folder: Path, name: Str) -> Sheet {
  Sheet { name, bytes: io.read("{folder}/{name}") }
}

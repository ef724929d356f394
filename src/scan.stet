// Reads the files that people keep in a project's folder.
import io
import time { Date }
import ./cell_text
import ./dispatches
import ./document { Content, Document }
import ./inbox
import ./ledger { Ledger }
import ./listed_files
import ./lists
import ./project { Project }
import ./refused { Refused }
import ./reviews
import ./sheet { Sheet }

// Brings the ledger up to date with the review sheets. Any mistake in any sheet refuses the whole
// project, since a row that can't be read may be a comment.
pub fn read_project(
  folder: Path,
  take book: Ledger,
  today: Date,
  reread: [Text],
  edit warnings: List<Text>,
) -> Project {
  claim if succeeds {
    result.book.covers == old book.covers and result.today == today
  }

  claim if succeeds {
    ledger.remembers_all_but_go_aheads(old book, result.book, reread)
  }

  claim if succeeds { project.is_by_number(result.documents) }

  // Taking a number off the list never frees its files to go out again under another.
  claim if succeeds { keeps_numbers(result.documents, result.book) }

  // No dispatch date can make a side's days negative, even with the reviews that were just read.
  claim if succeeds {
    result.book.histories.all((_, past) => past.fits(result.dispatches))
      and result.dispatches.all((_, sent) => sent.day_number() <= today.day_number())
  }

  if book.last_date() is some(last) and today < last {
    fail Refused { problems: ["today can't be {today}, since the ledger goes up to {last}"] }
  }

  var problems = List<Text>()
  contract = lists.read_contract(read_sheet(folder, "project.csv"), edit problems)
  var documents = lists.read_documents(read_sheet(folder, "documents.csv"), book, edit problems)
  steps = lists.read_steps(read_sheet(folder, "steps.csv"), documents, edit problems)
  returned = inbox.review_sheets(folder, edit problems, edit warnings)
  reviews.record(returned, today, reread, edit book, edit problems)
  answered_off_list = if io.exists("{folder}/answers.csv") {
    lists.read_answers(read_sheet(folder, "answers.csv"), book, edit documents, edit problems)
  } else {
    Set()
  }

  sent_on = if io.exists("{folder}/dispatches.csv") {
    dispatches.read_dates(read_sheet(folder, "dispatches.csv"), book, today, edit problems)
  } else {
    Map()
  }

  if not problems.is_empty() { fail Refused { problems } }

  for _, edit listed in documents {
    listed.content = listed_files.content_of(folder, listed.file)
  }

  problems.append(listed_files.sharing_problems(folder, documents))
  problems.append(renumbered(documents, book))
  if not problems.is_empty() { fail Refused { problems } }

  Project {
    today,
    contract: contract else panic("a missing contract is a problem"),
    documents,
    steps,
    book,
    dispatches: sent_on,
    answered_off_list,
  }
}

spec fn was_sent_as(book: Ledger, number: Text, content: Content) -> Bool {
  book.history_of(number).rounds.any(round => content == :present(round.sha256))
}

// A listed file that went out under a number that's off the list went out under its listed one too.
spec fn keeps_numbers(documents: Map<Text, Document>, book: Ledger) -> Bool {
  every number, listed in documents {
    was_sent_as(book, number, listed.content) or every other, _ in book.histories {
      documents.has(other) or not was_sent_as(book, other, listed.content)
    }
  }
}

// A file that has only gone out under numbers that have left the list has been renumbered by a slip
// or a spreadsheet. It would go out again, without the answers to its comments.
fn renumbered(documents: Map<Text, Document>, book: Ledger) -> List<Text> {
  claim result.is_empty() == keeps_numbers(documents, book)

  var unlisted_by_checksum = Map<Text, Text>()
  for number, past in book.histories {
    invariant every checksum, sent in unlisted_by_checksum {
      not documents.has(sent) and was_sent_as(book, sent, :present(checksum))
    }

    invariant every done, earlier in book.histories {
      _rest.has(done)
        or documents.has(done)
        or earlier.rounds.all(round => unlisted_by_checksum.has(round.sha256))
    }

    if documents.has(number) { continue }
    spec before = unlisted_by_checksum
    for at, round in past.rounds {
      invariant every checksum, sent in unlisted_by_checksum {
        not documents.has(sent) and was_sent_as(book, sent, :present(checksum))
      }

      invariant every checksum, _ in before { unlisted_by_checksum.has(checksum) }
      invariant past.rounds[..at].all(done => unlisted_by_checksum.has(done.sha256))

      unlisted_by_checksum[round.sha256] = number
    }
  }

  documents.filter_map((number, listed) => {
    :present(checksum) = listed.content else return none
    sent = try unlisted_by_checksum.get(checksum)
    if book.history_of(number).rounds.any(round => round.sha256 == checksum) { return none }

    // An earlier version could send a document with a spreadsheet's error for its number.
    advice: Text = if cell_text.is_spreadsheet_error(sent) {
      "which can't be listed, so revise the file"
    } else {
      "so list it as {sent}"
    }

    "documents.csv: the file of {number} was sent as {sent}, {advice}"
  })
}

fn read_sheet(folder: Path, name: Str) -> Sheet {
  Sheet { name, bytes: io.read("{folder}/{name}") }
}

// The rule against renumbering. A document is known by its number, so if a slip or a spreadsheet
// changed that, the document would go out again without the answers to its comments.
//
// A number is "former" if it has been sent and is off the list. There are two signs that a listed
// document is a former one: its number looks like that one, or it has one of that one's files.
import ./cell_text { is_spreadsheet_error, plain_code }
import ./document { Content, Document }
import ./ledger { Ledger }
import ./sheet { Invalid }

pub type FormerNumbers { by_plain_code: Map<Text, Text> }

pub fn FormerNumbers.new(listed: Set<Text>, book: Ledger) -> FormerNumbers {
  former = book.histories.keys().filter(number => not listed.has(number))
  FormerNumbers { by_plain_code: Map.of(former, number => (plain_code(number), copy number)) }
}

// Refuses a new number that looks like a former one, as when a spreadsheet turns 0100 into 100.
pub fn FormerNumbers.refuse_lookalike(self, number: Str, book: Ledger) {
  if not book.histories.has(number) and @by_plain_code.get(plain_code(number)) is some(sent) {
    fail Invalid { message: "{number} was sent as {sent}, so list it as {sent}" }
  }
}

spec fn was_sent_as(book: Ledger, number: Text, content: Content) -> Bool {
  book.history_of(number).rounds.any(round => content == :present(round.sha256))
}

// A listed file that went out under a number that's off the list went out under its listed one too.
pub spec fn keeps_numbers(documents: Map<Text, Document>, book: Ledger) -> Bool {
  every number, listed in documents {
    was_sent_as(book, number, listed.content) or every other, _ in book.histories {
      documents.has(other) or not was_sent_as(book, other, listed.content)
    }
  }
}

// Names each listed file that has only gone out under former numbers.
pub fn file_problems(documents: Map<Text, Document>, book: Ledger) -> List<Text> {
  claim result.is_empty() == keeps_numbers(documents, book)

  former = former_by_checksum(documents, book)
  documents.filter_map((number, listed) => {
    :present(checksum) = listed.content else return none
    sent = try former.get(checksum)
    if book.history_of(number).rounds.any(round => round.sha256 == checksum) { return none }
    "documents.csv: the file of {number} was sent as {sent}, {advice_for(sent)}"
  })
}

// An earlier version could send a document with a spreadsheet's error for its number.
fn advice_for(former: Str) -> Text {
  if is_spreadsheet_error(former) { return "which can't be listed, so revise the file" }
  "so list it as {former}"
}

// A former number for each file that has gone out under one.
fn former_by_checksum(documents: Map<Text, Document>, book: Ledger) -> Map<Text, Text> {
  claim has_only_former(result, documents, book)
  claim every number, past in book.histories {
    documents.has(number) or past.rounds.all(round => result.has(round.sha256))
  }

  var former = Map<Text, Text>()
  for number, past in book.histories {
    invariant has_only_former(former, documents, book)
    invariant every done, earlier in book.histories {
      _rest.has(done)
        or documents.has(done)
        or earlier.rounds.all(round => former.has(round.sha256))
    }

    if documents.has(number) { continue }
    spec before = former
    for at, round in past.rounds {
      invariant has_only_former(former, documents, book)
      invariant every checksum, _ in before { former.has(checksum) }
      invariant past.rounds[..at].all(done => former.has(done.sha256))

      former[round.sha256] = number
    }
  }

  former
}

spec fn has_only_former(
  by_checksum: Map<Text, Text>,
  documents: Map<Text, Document>,
  book: Ledger,
) -> Bool {
  every checksum, sent in by_checksum {
    not documents.has(sent) and was_sent_as(book, sent, :present(checksum))
  }
}

// Values that the tests of several modules share.
import html
import time { Date }
import ./answering { Answer, AnswersByDocument }
import ./document { Document }
import ./history { Comment, CommentId, History, Review, Round, Verdict }
import ./ledger { Ledger }
import ./project { Project }
import ./sheet { Sheet }
import ./transmittal { Contract }

pub const contract = Contract { project: "Havørn", supplier: "Fjord Ventil", customer: "Nordhav" }

// Day 1 is 1 March 2021.
pub fn day(number: Int) -> Date {
  Date { year: 2021, month: 2, day: 28 }.plus_days(number) else panic("the day is out of range")
}

pub fn round_of(revision: Str, issued: Int) -> Round {
  Round { revision, sha256: "hash of {revision}", transmittal: 1, issued: day(issued) }
}

pub fn review_of(verdict: Verdict, returned: Int) -> Review {
  Review { returned: day(returned), verdict }
}

pub fn comment_on(revision: Str, number: Str = "1") -> Comment {
  Comment { id: CommentId { revision, number }, text: "Check the seal" }
}

pub const no_answers: AnswersByDocument = Map()

// Just this comment on GA-1 is answered.
pub fn one_answer(comment: Comment, answer: Answer) -> AnswersByDocument {
  var answers = AnswersByDocument()
  answers.get_or_insert("GA-1", Map())[comment.id] = answer
  answers
}

// Revision A went out on day 1.
pub fn sent_once() -> History {
  var past = History.new()
  past.submit(round_of("A", 1))
  past
}

// Revision A went out on day 1, and came back on day 5.
pub fn reviewed_once(verdict: Verdict) -> History {
  var past = sent_once()
  past.record_review("A", review_of(verdict, 5))
  past
}

pub fn listed_at(revision: Str, number: Str = "GA-1") -> Document {
  Document {
    number,
    title: "General arrangement",
    revision,
    file: "ga.pdf",
    review_days: 14,
    resubmit_days: 14,
    content: :present("hash of {revision}"),
  }
}

// GA-1 went out on day 2.
pub fn ledger_after_sending(revision: Str) -> Ledger {
  var book = Ledger.new()
  _ = book.issue(contract, [listed_at(revision)], no_answers, day(2))
  book
}

pub fn by_number(documents: [Document]) -> Map<Text, Document> {
  Map.of(documents, listed => (copy listed.number, copy listed))
}

// GA-1 revision A went out on day 2, whether or not it's among the documents.
pub fn project_on(today: Int, documents: [Document]) -> Project {
  Project {
    today: day(today),
    contract,
    documents: by_number(documents),
    steps: [],
    answers: no_answers,
    book: ledger_after_sending("A"),
  }
}

pub fn sheet_of(text: Str) -> Sheet { Sheet { name: "x.csv", bytes: text.bytes } }

// What a reader sees in each cell of a cover sheet's tables.
pub fn cells_of(page: Str) -> List<Text> {
  page.split_text("<td>").list()[1..].map(rest => {
    cell = rest.cut_text("</td>").0
    html.unescape(cell.replace("<small>", "|").replace("</small>", ""))
  })
}

// Characters that come along unseen with pasted text.
pub const unseen: [Str; 6] = ["\u{200b}", "\u{feff}", "\u{ad}", "\u{200e}", "\u{2060}", "\u{7}"]

// Each way for the text to be typed or pasted, and still read the same.
pub fn each_lookalike(text: Str) -> Text {
  space = each(" ", "  ", "\u{a0}", "\t", "\n", " \r\n")
  dash = each("-", "\u{2011}", "\u{2013}")
  at = each(0, 1, text.size)
  "{text[..at]}{each(unseen)}{text[at..]}".replace(" ", space).replace("-", dash)
}

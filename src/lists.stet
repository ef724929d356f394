// Reads the sheets that the supplier keeps. What these functions return is complete only if they
// add nothing to `problems`.
import ./answering { Answer, AnswersByDocument }
import ./cell_text { as_seen, step_key, to_code }
import ./document { CoverText, Document }
import ./ledger { Ledger }
import ./project { Step }
import ./references { comment_id_in, revision_in }
import ./renumbering { FormerNumbers }
import ./sheet { Invalid, Row, Sheet, each_row }
import ./transmittal { Contract }

const default_review_days: u16 = 14
const default_resubmit_days: u16 = 14

pub fn read_contract(source: Sheet, edit problems: List<Text>) -> Contract? {
  known_problems = problems.size
  var contracts = List<Contract>()
  rows = source.rows(["project", "supplier", "customer"], edit problems)
  each_row(rows, edit problems, row => contracts.push(Contract {
    project: for_cover("project", row.required("project")),
    supplier: for_cover("supplier", row.required("supplier")),
    customer: for_cover("customer", row.required("customer")),
  }))

  if contracts is [contract] { return contract }
  if problems.size == known_problems { problems.push("{source.name}: it needs exactly one row") }
  none
}

// Returns the documents by number, in the order of the list. Their files haven't been looked at.
pub fn read_documents(
  source: Sheet,
  book: Ledger,
  edit problems: List<Text>,
) -> Map<Text, Document> {
  claim project.is_by_number(result)

  var documents = Map<Text, Document>(), numbers = Set<Text>(), files = Set<Text>()
  rows = source.rows(["document", "title", "revision", "file"], edit problems)
  former = FormerNumbers(Set.of(rows.map(row => to_code(row.text("document")))), book)
  each_row(rows, edit problems, row => {
    listed = document_in(row, book)
    if not numbers.add(as_seen(listed.number)) {
      fail Invalid { message: "{listed.number} is listed twice" }
    }

    former.refuse_lookalike(listed.number, book)
    if row.has("file") and not files.add(listed.file) {
      fail Invalid { message: "{listed.file} is already another document's file" }
    }

    documents[listed.number] = listed
  })

  documents
}

fn document_in(row: Row, book: Ledger) -> Document {
  revision: Text = if row.has("revision") { revision_in(row, book) } else { "" }
  Document {
    number: for_cover("document", row.code("document")),
    title: for_cover("title", row.required("title")),
    revision: CoverText.of(revision) else "",
    file: if row.has("file") { file_in(row) } else { "" },
    review_days: days_in(row, "review_days") else default_review_days,
    resubmit_days: days_in(row, "resubmit_days") else default_resubmit_days,
  }
}

// A spreadsheet's error counts as blank, which is a mistake in these columns.
fn for_cover(column: Str, text: Text) -> CoverText {
  CoverText.of(text)
    else fail Invalid { message: "{column} is blank, since {text} is a spreadsheet's error" }
}

fn file_in(row: Row) -> Text {
  file = row.text("file").replace("\\", "/")
  if file.has('\0') or file.split('/').any(name => name is "" | "." | "..") {
    fail Invalid { message: "file has to be inside the project's folder, as drawings/ga.pdf is" }
  }

  file
}

fn days_in(row: Row, column: Str) -> u16? {
  if not row.has(column) { return none }
  if row.text(column).to_int() is some(number) and u16.of(number) is some(days) { return days }

  fail Invalid { message: "{column} has to be a whole number from 0 to {u16.max_value()}" }
}

// A blank or a spreadsheet's error answers nothing.
pub fn read_answers(
  source: Sheet,
  book: Ledger,
  documents: Map<Text, Document>,
  edit problems: List<Text>,
) -> AnswersByDocument {
  var by_document = AnswersByDocument()
  rows = source.rows(["document", "revision", "comment_no", "answer"], edit problems)
  each_row(rows, edit problems, row => {
    number = row.code("document")
    id = comment_id_in(row, book)
    subject = "comment {id.number} on {number} revision {id.revision}"
    if not book.history_of(number).comments.any(comment => comment.id == id) {
      fail Invalid { message: "there's no {subject}" }
    }

    answer = Answer.of(row.text("answer")) else return
    edit answers = by_document.get_or_insert(number, Map())

    // A cover sheet has room for one answer. A document that's off the list goes on none, so all
    // that matters there is whether the comment has been answered.
    if answers.has(id) and documents.has(number) {
      fail Invalid { message: "{subject} is answered twice" }
    }

    answers[id] = answer
  })

  by_document
}

// A step has a row for each document that it needs. Only its first row has to give the start.
pub fn read_steps(
  source: Sheet,
  documents: Map<Text, Document>,
  edit problems: List<Text>,
) -> List<Step> {
  var steps = Map<Text, Step>()
  rows = source.rows(["step", "start", "document"], edit problems)
  each_row(rows, edit problems, row => {
    name = row.required("step")
    key = step_key(name)
    if not steps.has(key) {
      steps[key] = Step { name, start: row.date("start"), needs: [] }
    }

    edit step = steps.get(key) else panic("the step has just been added")
    if row.has("start") and row.date("start") != step.start {
      fail Invalid { message: "{name} already starts on {step.start}" }
    }

    number = row.code("document")
    if not documents.has(number) {
      fail Invalid { message: "{number} isn't on the document list" }
    }

    // All of the step's rows for this document have to accept a go-ahead.
    if not go_ahead_in(row) {
      _ = step.accepts_go_ahead.swap_remove(number)
    } else if not step.needs.has(number) {
      _ = step.accepts_go_ahead.add(number)
    }

    step.needs.push_unique(number)
  })

  steps.values()
}

fn go_ahead_in(row: Row) -> Bool {
  match row.text("go_ahead").lower_ascii() {
    "yes" => true
    "no" | "" => false
    else => fail Invalid { message: "go_ahead has to be yes, no or blank" }
  }
}

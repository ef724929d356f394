import unicode
import ./samples {
  comment_on, contract, day, each_lookalike, ledger_after_sending, listed_at, no_answers, review_of,
  sheet_of,
}

test "the project's sheet has one row" {
  var problems = List<Text>()
  count = each(0..3)
  source = sheet_of("project,supplier,customer\n" + "Havørn,Fjord Ventil,Nordhav\n".repeat(count))
  expect read_contract(source, edit problems) == if count == 1 { contract } else { none }
  expect problems.join("") == if count == 1 { "" } else { "x.csv: it needs exactly one row" }
}

// Returns the problems, or else the documents.
fn documents_in(rows: Str, book: Ledger = ledger_after_sending("01")) -> Text {
  var problems = List<Text>()
  source = sheet_of("document,title,revision,file,review_days\n{rows}")
  documents = read_documents(source, book, edit problems)
  if not problems.is_empty() { return problems.join("\n") }
  documents.map((number, it) => "{number}|{it.revision}|{it.file}|{it.review_days}").join(" ")
}

test "a document needs only a number and a title" {
  expect documents_in("wp-1,Welding,,,\nGA-1,Valve,1,pdf\\ga.pdf,21")
    == "WP-1|||14 GA-1|01|pdf/ga.pdf|21"
}

test "each mistake in the document list is named" {
  expect documents_in("GA-1,Valve,A,a,\nga-1 ,Valve,B,b,") == "x.csv, row 3: GA-1 is listed twice"
  expect documents_in("GA-1,Valve,A,a,\nGA-2,Stem,A,a,")
    == "x.csv, row 3: a is already another document's file"
  expect documents_in("GA-1,Valve,A,{each("../a", "/a", "b/../../a", "a/")},")
    == "x.csv, row 2: file has to be inside the project's folder, as drawings/ga.pdf is"
  expect documents_in("GA-1,Valve,A,a,{each("-1", "65536", "two")}")
    == "x.csv, row 2: review_days has to be a whole number from 0 to 65535"
}

test "resubmit_days is checked like review_days, and is 14 if blank" {
  var problems = List<Text>(), text = "document,title,revision,file,review_days,resubmit_days\n"
  for at, cell in ["", "0", "65535", "-1", "65536", "two"] { text.add("D{at},Valve,,,21,{cell}\n") }
  documents = read_documents(sheet_of(text), Ledger.new(), edit problems)
  expect documents.map((_, listed) => listed.resubmit_days) == [14, 0, 65535]
  expect problems == [5, 6, 7].map(
    row => "x.csv, row {row}: resubmit_days has to be a whole number from 0 to 65535"
  )
}

test "a document whose number has lost its leading zeros isn't taken for a new one" {
  var book = Ledger.new()
  _ = book.issue(contract, [listed_at("A", "0100")], no_answers, day(1))
  expect documents_in("100,Valve,A,a,", book)
    == "x.csv, row 2: 100 was sent as 0100, so list it as 0100"
  expect documents_in("'0100,Valve,A,a,", book) == "0100|A|a|14"

  // With both on the list, they're two documents, and stay so when one is taken off.
  expect documents_in("100,Stem,A,b,\n0100,Valve,A,a,", book) == "100|A|b|14 0100|A|a|14"
  _ = book.issue(contract, [listed_at("A", "100")], no_answers, day(1))
  expect documents_in("100,Stem,A,b,", book) == "100|A|b|14"
}

test "a number that looks like another isn't a new document" {
  var book = Ledger.new()
  _ = book.issue(contract, [listed_at("A", "GA 1-2")], no_answers, day(1))
  number = each_lookalike("GA 1-2")
  expect documents_in("\"{number}\",Valve,B,b,", book)
    == "x.csv, row 2: {number} was sent as GA 1-2, so list it as GA 1-2"
  expect documents_in("GA 1-2,Valve,A,a,\n\"{number}\",Valve,B,b,", book)
    == "x.csv, row 3: {number} is listed twice"
}

test "a revision that looks like one that was sent isn't a new one" {
  expect documents_in("GA-1,Valve,\"{each_lookalike("A 1-2")}\",a,", ledger_after_sending("A 1-2"))
    == "GA-1|A 1-2|a|14"
}

// Expects the word to count as blank in each cell that's printed on cover sheets.
fn expect_blank(word: Str) {
  cell = "\"{word.replace("\"", "\"\"")}\""
  expect documents_in("GA-1,Valve,{cell},a,") == "GA-1||a|14"
  expect documents_in("{cell},Valve,A,a,").starts_with("x.csv, row 2: document is blank, since ")
  expect documents_in("GA-1,{cell},A,a,").starts_with("x.csv, row 2: title is blank, since ")

  for at, column in ["project", "supplier", "customer"] {
    var problems = List<Text>(), cells: List<Text> = ["Havørn", "Fjord Ventil", "Nordhav"]
    cells[at] = cell
    source = sheet_of("project,supplier,customer\n{cells.join(",")}")
    expect read_contract(source, edit problems) is none
    expect problems is [problem] and problem.starts_with("x.csv, row 2: {column} is blank, since ")
  }
}

test "a spreadsheet's error is blank in each cell of a cover sheet, in any language" (rest: Text) {
  expect_blank("#{each("N", "i", "Ø", "ß", "Н", "名")}{unicode.words(rest).join("")}")
}

test "nothing unseen gets a spreadsheet's error onto a cover sheet" {
  mark = each(samples.unseen)
  expect_blank("{mark} #{mark}{each("N/A", "I/T", "REF!", "DIV/0!", "NAVN?")}\u{a0}{mark}")
}

test "a name may resemble a spreadsheet's error" {
  name = each("N/A", "#3", "#B2 TEST", "A#B", "#")
  expect documents_in("{name},{name},{name},a,") == "{name}|{name}|a|14"
}

test "a row of nothing but spreadsheets' errors isn't passed over" {
  expect documents_in("#N/A,#N/A,#N/A,,")
    == "x.csv, row 2: document is blank, since #N/A is a spreadsheet's error"
}

// Returns the problems, or else the answers.
fn answers_in(rows: Str) -> List<Text> {
  var problems = List<Text>(), book = ledger_after_sending("A"), documents = Map<Text, Document>()
  book.record_review("GA-1", "A", review_of(:rejected, 5))
  book.record_comment("GA-1", comment_on("A"))
  documents["GA-1"] = listed_at("B")
  answers = read_answers(
    sheet_of("document,revision,comment_no,answer\n{rows}"),
    book,
    documents,
    edit problems,
  )
  if not problems.is_empty() { return problems }
  answering.answers_for(answers, "GA-1").map((_, answer) => "{answer}")
}

test "an answer has to say something, about a comment that was made" {
  expect answers_in("ga-1,a,01,Done") == ["Done"]
  expect answers_in("GA-1,A,1,{each("", " ", "\u{a0}")}") == []
  expect answers_in("GA-1,B,1,Done") == ["x.csv, row 2: there's no comment 1 on GA-1 revision B"]
  expect answers_in("GA-1,A,1,Yes\nGA-1,A,1,No")
    == ["x.csv, row 3: comment 1 on GA-1 revision A is answered twice"]
}

test "a spreadsheet's error is a blank answer, in any language" (rest: Text) {
  word = "#{each("N", "i", "Ø", "Н", "名")}{unicode.words(rest).join("")}"
  row = "GA-1,A,1,\"{word.replace("\"", "\"\"")}\""
  expect answers_in(row) == []
  expect answers_in("{row}\nGA-1,A,1,Done\n{row}") == ["Done"]
}

test "nothing unseen turns a spreadsheet's error into an answer" {
  for error in ["#N/A", "#I/T", "#REF!", "#DIV/0!", "#NAVN?"] {
    for mark in samples.unseen {
      expect answers_in("GA-1,A,1,{mark} #{mark}{error[1..]}\u{a0}{mark}") == []
    }
  }
}

test "an answer may resemble a spreadsheet's error" {
  answer = each("N/A", "#3", "#B2 is corrected", "#B2\u{a0}moved", "#B2\nmoved", "See #A", "#")
  expect answers_in("GA-1,A,1,\"{answer}\"") == [answer]
}

// Returns the problems, or else a description of each step.
fn describe_steps(text: Str, describe: fn(Step) -> Text) -> List<Text> {
  var problems = List<Text>()
  documents = samples.by_number([listed_at("", "A"), listed_at("", "B")])
  steps = read_steps(sheet_of(text), documents, edit problems)
  if problems.is_empty() { steps.map(describe) } else { problems }
}

fn steps_in(rows: Str) -> List<Text> {
  describe_steps(
    "step,start,document\n{rows}",
    step => "{step.name} {step.start} {step.needs.join("+")}",
  )
}

// Describes each step by the documents on which it accepts a go-ahead.
fn accepted_in(rows: Str) -> List<Text> {
  describe_steps(
    "step,start,document,go_ahead\n{rows}",
    step => step.accepts_go_ahead.keys().join("+"),
  )
}

test "a step gathers its rows, which have to agree" {
  expect steps_in("Weld,2021-04-01,A\nCoat,1.5.2021,A\nweld,,b\nWeld,,A")
    == ["Weld 2021-04-01 A+B", "Coat 2021-05-01 A"]
  expect steps_in("Weld,,A") == ["x.csv, row 2: start is blank"]
  expect steps_in("Weld,2021-04-01,") == ["x.csv, row 2: document is blank"]
  expect steps_in("Weld,2021-04-01,C") == ["x.csv, row 2: C isn't on the document list"]
  expect steps_in("Weld,2021-04-01,A\nWeld,2021-04-02,B")
    == ["x.csv, row 3: Weld already starts on 2021-04-01"]
}

test "names that look the same are one step, and others aren't" {
  name = each_lookalike("Weld 1-2")
  expect steps_in("Weld 1-2,1.4.2021,A\n\"{name}\",1.4.2021,B\nWeld 12,1.4.2021,B")
    == ["Weld 1-2 2021-04-01 A+B", "Weld 12 2021-04-01 B"]
}

test "a row accepts a go-ahead for its own step and document" {
  (yes, no) = (each("yes", "YES", " Yes "), each("no", "No", "", "\u{200b}"))
  expect accepted_in("Weld,1.4.2021,A,{yes}\nWeld,,B,{no}\nCoat,1.5.2021,A,{no}") == ["A", ""]
}

test "all of a step's rows for one document have to say yes, in any order" {
  cells = [each("yes", "no", ""), each("yes", "no", ""), each("yes", "no", "")]
  expect accepted_in("Weld,1.4.2021,A,{cells[0]}\nweld,,a,{cells[1]}\nWeld,,A,{cells[2]}")
    == [if cells.all(cell => cell == "yes") { "A" } else { "" }]
}

test "anything else under go_ahead is a mistake, whatever the other rows say" {
  expect accepted_in("Weld,1.4.2021,A,{each("yes", "no")}\nWeld,,A,{each("maybe", "ja", "y", "1")}")
    == ["x.csv, row 3: go_ahead has to be yes, no or blank"]
}

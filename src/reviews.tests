import unicode
import ./cell_text
import ./lists
import ./samples {
  comment_on, contract, day, ledger_after_sending, listed_at, no_answers, one_answer, review_of,
  sheet_of,
}

// Reads each line as a sheet of its own on 9 March, and returns the problems.
fn scan(edit book: Ledger, lines: [Str], to_reread: [Text] = []) -> List<Text> {
  var problems = List<Text>()
  sheets = lines.map(line => Sheet { name: "r.csv", bytes: "{columns.join(",")}\n{line}\n".bytes })
  rows = rows_in(sheets, edit problems)
  reread.take_back_go_aheads(reread.Selection(to_reread), rows, edit book)
  record(rows, day(9), edit book, edit problems)
  problems.map(problem => copy problem.trim_prefix("r.csv, row 2: "))
}

test "a comment may come before its verdict, and a second scan changes nothing" {
  var book = ledger_after_sending("A")
  for _ in 0..2 {
    expect scan(edit book, ["GA-1,A,,,1,Check the seal", "ga-1,a,5.3.2021,Rejected,,"]) == []
    expect book.history_of("GA-1").rounds[0].review == review_of(:rejected, 5)
    expect book.history_of("GA-1").comments == [comment_on("A")]
  }
}

test "a row that hasn't been filled in leaves the document with the customer" {
  var book = ledger_after_sending("A")
  expect scan(edit book, ["GA-1,A,,,,"]) == []
  expect book == ledger_after_sending("A")
}

test "leading zeros don't matter" {
  var book = ledger_after_sending("01")
  expect scan(edit book, ["GA-1,1,2021-03-09,approved,001,Check the seal"]) == []
  expect book.history_of("GA-1").comments == [comment_on("01", "1")]
}

fn problems_of(lines: [Str]) -> Text {
  var book = ledger_after_sending("A")
  scan(edit book, lines).join("\n")
}

test "each mistake in a review sheet is named" {
  advice = "(to correct that, use --reread GA-1)"
  expect problems_of(["GA-1,B,2021-03-05,approved,,"]) == "GA-1 revision B has never been sent"
  expect problems_of(["GA-2,A,2021-03-05,approved,,"]) == "GA-2 revision A has never been sent"
  expect problems_of(["GA-1,A,2021-03-01,approved,,"])
    == "GA-1 revision A wasn't sent until 2021-03-02"
  expect problems_of(["GA-1,A,2021-03-10,approved,,"]) == "2021-03-10 is after today, 2021-03-09"
  expect problems_of(["GA-1,A,2021-03-05,ok,,"])
    == "verdict has to be approved, conditional, rejected or withdrawn"
  expect problems_of(["GA-1,A,2021-03-05,,,"]) == "verdict is blank"
  expect problems_of(["GA-1,A,5 March,approved,,"])
    == "returned has to be a date, as 2027-03-31 or 31.03.2027"
  expect problems_of(["GA-1,A,2021-03-05,rejected,1,"]) == "comment is blank"
  expect problems_of(["GA-1,B,,,1,Too thin"]) == "GA-1 revision B has never been sent"
  expect problems_of(["GA-2,A,,,1,Too thin"]) == "GA-2 revision A has never been sent"
  expect problems_of(["GA-1,A,,approved,,"]) == "returned is blank"
  expect problems_of(["GA-1,A,2021-03-05,rejected,,Too thin"]) == "comment_no is blank"
  expect problems_of([",,,,2,Too thin"]) == "document is blank"
  expect problems_of(["GA-1,A,,,1,Too thin"]) == "GA-1 revision A has a comment but no verdict"
  expect problems_of(["GA-1,A,2021-03-05,rejected,,", "GA-1,A,2021-03-05,approved,,"])
    == "GA-1 revision A is already recorded as rejected on 2021-03-05 {advice}"
  expect problems_of(["GA-1,A,2021-03-05,rejected,1,Too thin", "GA-1,A,,,1,Too long"])
    == "GA-1 revision A already has another comment with this number: Too thin {advice}"
}

test "a comment is the same with any kind of line break, but not with other lines" {
  var book = ledger_after_sending("A")
  (first, later) = (each("\n", "\r\n", "\r"), each("\n", "\r\n", "\r"))
  row = "GA-1,A,2021-03-05,rejected,1,"
  expect scan(edit book, ["{row}\"a{first}b{first}{first}c\""]) == []

  recorded = copy book
  expect scan(edit book, ["{row}\"a{each(first, later)}b{later}{later}c\""]) == []
  for other in ["a|b|c", "a|b|||c", "a b||c", "ab||c", "a |b||c", "a|b||C"] {
    expect scan(edit book, ["{row}\"{other.replace("|", later)}\""]) is [problem]
      and problem.contains("already has another comment")
  }

  expect book == recorded
}

// Revision 01 came back on day 5 with a comment, and revision 02 went out the next day.
fn resubmitted_after(verdict: Verdict) -> Ledger {
  var book = ledger_after_sending("01")
  book.record_review("GA-1", "01", review_of(verdict, 5))
  book.record_comment("GA-1", comment_on("01"))
  answers = one_answer(comment_on("01"), "Changed")
  expect book.issue(contract, [listed_at("02")], answers, day(6)) is not none
  book
}

test "the only earlier verdict that can be corrected is a go-ahead, to a rejection on its day" {
  (recorded, verdict, returned) = (each(Verdict.all), each(Verdict.all), each(4, 5, 6))
  selected: Text = each("GA-1", "WP-1")
  var book = resubmitted_after(recorded)
  problems = scan(edit book, ["ga-1,1,{day(returned)},{verdict.name.upper_ascii()},,"], [selected])

  takes_back = (recorded, verdict, returned) == (:conditional, :rejected, 5)
  if takes_back and selected == "GA-1" {
    expect problems == [] and book == resubmitted_after(:rejected)
    return
  }

  advice = if takes_back { " (to correct that, use --reread GA-1)" } else { "" }
  mistake = "GA-1 revision 01 is already recorded as {recorded.name} on 2021-03-05{advice}"
  expect problems.join("\n") == if verdict == recorded and returned == 5 { "" } else { mistake }
  expect book == resubmitted_after(recorded)
}

test "a correction doesn't excuse another mistake, in either order" {
  (wrong, problem) = each(
    ("GA-1,01,2021-03-05,conditional,,", "is already recorded as rejected on 2021-03-05"),
    ("GA-1,01,2021-03-04,rejected,,", "is already recorded as rejected on 2021-03-05"),
    ("GA-1,01,,,1,Reworded", "already has another comment with this number: Check the seal"),
    ("GA-1,01,,rejected,,", "returned is blank"),
  )
  var book = resubmitted_after(:conditional), lines = ["GA-1,01,2021-03-05,rejected,,", wrong]
  if each(false, true) { lines.reverse() }
  expect scan(edit book, lines, ["GA-1"]) is [found] and found.ends_with(problem)
}

test "the blank sheet asks about each revision that was sent" {
  var book = Ledger.new()
  issued = book.issue(contract, [listed_at("C"), listed_at("02", "=WP-1")], no_answers, day(2))
    else panic("both are ready")
  expect blank_sheet(issued).starts_with("\u{feff}")
  expect csv.rows(blank_sheet(issued), ';') == [
    ["document", "revision", "returned", "verdict", "comment_no", "comment"],
    ["GA-1", "C", "", "", "", ""],
    ["'=WP-1", "'02", "", "", "", ""],
  ]
}

// Lists a document and sends it, and expects the customer to be able to approve it just by filling
// in the blank sheet.
fn expect_round_trip(number: Str, revision: Str) {
  var book = Ledger.new(), problems = List<Text>(), list = csv.Writer.for_programs(',')
  list.write_row(["document", "title", "revision", "file"])
  list.write_row([number, "Valve", revision, "ga.pdf"])
  var documents = lists.read_documents(sheet_of(list.take_text()), book, edit problems).values()
  for edit listed in documents { listed.content = :present("hash") }

  code = cell_text.to_code(unicode.trim(number))
  if cell_text.is_spreadsheet_error(code) {
    expect problems == ["x.csv, row 2: document is blank, since {code} is a spreadsheet's error"]
    return
  }

  issued = book.issue(contract, documents, no_answers, day(2)) else {
    expect problems == ["x.csv, row 2: document is blank"] or documents[0].revision == ""
    return
  }

  filled = csv.with_changes(blank_sheet(issued), csv.Writer.for_programs(';'), [
    :set(2, 2, "5.3.2021"),
    :set(2, 3, "approved"),
  ])

  rows = rows_in([sheet_of(filled)], edit problems)
  record(rows, day(9), edit book, edit problems)
  expect problems == []
  expect documents[0].standing(book.history_of(documents[0].number), Map()) == :approved
}

test "a filled-in blank sheet approves what was sent" (number: Text, revision: Text) {
  expect_round_trip(number, revision)
}

test "the blank sheet keeps names that a spreadsheet would change, or that have odd capitals" {
  for name in ["-", "007", "1E5", "'A", "''A", "'=A", "''=A", "''01", "' 1", "a;\"b", "#1", "#a"] {
    expect_round_trip(name, name)
  }

  for name in ["ß", "ı", "İ", "ǰ", "ΐ", "ᾳ", "ı\u{307}"] { expect_round_trip(name, name) }
}

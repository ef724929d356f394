import file_details
import system { FakeDisk }
import ./history { Verdict }
import ./samples { day, review_of }

with Fs, Disk, FileInfo, FileControl = FakeDisk.new()

// Scans a project with these rows in its list.
fn scan_list(book: Ledger, rows: Str) -> Project {
  io.make_folders("p")
  io.save("p/project.csv", "project,supplier,customer\nHavørn,Fjord Ventil,Nordhav")
  io.save("p/steps.csv", "step,start,document")
  io.save("p/documents.csv", "document,title,revision,file\n{rows}")
  var warnings = List<Text>()
  read_project("p", book, day(9), reread.Selection([]), edit warnings)
}

// Returns the numbers of the documents that are bundled.
fn send(edit book: Ledger, rows: Str) -> List<Text> {
  state = scan_list(book, rows)
  issued =
    book.issue(state.contract, state.documents.values(), state.answers, day(9)) else return []
  issued.items.map(item => copy item.document)
}

test "no change of number makes a new document of a file that was sent" (serial: u32) {
  var book = Ledger.new()
  verdict = each(Verdict.all)
  for revision in ["A", "B"] {
    Fs.files["p/{revision}.pdf"] = revision.bytes
    expect send(edit book, "GA-1,Valve,{revision},{revision}.pdf") == ["GA-1"]
    book.record_review("GA-1", revision, review_of(verdict, 9))
  }

  Fs.files["p/moved.pdf"] = each("A", "B").bytes
  row = "{serial},Valve,{each("B", "C")},moved.pdf"
  expect scan_list(book, row) fails Refused { .. }

  // It's a new document if the old one is still listed, or if its file is new.
  if each(false, true) {
    expect send(edit book, "GA-1,Valve,,\n{row}") == ["{serial}"]
  } else {
    Fs.files["p/moved.pdf"] = "new".bytes
    expect send(edit book, row) == ["{serial}"]
  }

  expect send(edit book, row) == []
}

test "two documents can't share a file under any of its names, but may each have a copy" {
  Fs.ignores_case = true
  Fs.files["p/pdf/ga.pdf"] = "valve".bytes
  Fs.files["p/copy.pdf"] = "valve".bytes
  file_details.make_symlink("pdf/ga.pdf", "p/soft.pdf")
  file_details.make_symlink("pdf", "p/latest")
  file_details.make_hard_link("p/pdf/ga.pdf", "p/hard.pdf")

  rows = "GA-1,Valve,A,pdf/ga.pdf\nWP-1,Welding,A,"
  name = each("soft.pdf", "latest/ga.pdf", "hard.pdf", "pdf/GA.PDF")
  var book = Ledger.new()
  expect scan_list(book, "{rows}{name}") fails Refused {
    problems: ["documents.csv: WP-1 has the same file as GA-1"],
  }

  expect send(edit book, "{rows}copy.pdf") == ["GA-1", "WP-1"]
}

test "each link is listed with the other mistakes" {
  Fs.files["p/reviews/b.xlsx"] = []
  for name in ["a", "b.csv"] { file_details.make_symlink("../inbox", "p/reviews/{name}") }
  expect scan_list(Ledger.new(), "GA-1,,,") fails Refused {
    problems: [
      "documents.csv, row 2: title is blank",
      "reviews/a: it's a symbolic link, so replace it with the file or folder itself",
      "reviews/b.csv: it's a symbolic link, so replace it with the file or folder itself",
      "reviews/b.xlsx: it's a workbook, so save it as CSV UTF-8, named reviews/b.csv",
    ],
  }
}

test "a sheet that can be reached from reviews/ is read or refused, unless it's hidden" {
  var book = Ledger.new()
  Fs.files["p/ga.pdf"] = "valve".bytes
  expect send(edit book, "GA-1,Valve,A,ga.pdf") == ["GA-1"]

  // The sheet is inbox/march/1.csv. An entry in reviews/ leads to it, or has a copy, or is dead.
  rows = "document,revision,returned,verdict,comment_no,comment\nGA-1,A,{day(9)},rejected,1,Thin"
  Fs.files["p/inbox/march/1.csv"] = rows.bytes
  file_details.make_symlink("inbox", "p/latest")
  (parent, up) = each(("reviews", ".."), ("reviews/a/b.csv", "../../.."), ("reviews/.old", "../.."))
  name = each("x", "x.csv", "x.CSV", "x.pdf", "x.xlsx", ".x.csv", "~$x.csv")
  target = each("", "inbox", "inbox/march/1.csv", "latest", "reviews", "gone", "../elsewhere")
  io.make_folders(system.any_path("p/{parent}"))
  entry = "{parent}/{name}"
  if target.is_empty() {
    Fs.files["p/{entry}/1.csv"] = rows.bytes
  } else {
    file_details.make_symlink(system.any_path("{up}/{target}"), system.any_path("p/{entry}"))
  }

  is_hidden_entry = entry.contains("/.") or entry.contains("/~$")
  state = scan_list(book, "GA-1,Valve,A,ga.pdf") catch Refused(refused) {
    expect not is_hidden_entry and not target.is_empty()
    expect refused.problems is [problem] and problem.starts_with("{entry}: it's a symbolic link")
    return
  }

  expect is_hidden_entry or target.is_empty()
  expect state.book.history_of("GA-1").comments.size == if is_hidden_entry { 0 } else { 1 }
}

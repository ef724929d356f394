import system { FakeDisk }
import ./history { Verdict }
import ./samples { day, review_of }

with Fs, Disk, FileInfo, FileControl = FakeDisk.new()

// Scans a project with these rows in its list.
fn scan_list(book: Ledger, rows: Str) -> Project {
  io.make_folders("p")
  io.save("p/project.csv", "project,supplier,customer\nHavørn,Fjord Ventil,Nordhav")
  io.save("p/steps.csv", "step,start,document")
  io.save("p/documents.csv", "document,title,revision,file\n{rows}")
  var warnings = List<Text>()
  read_project("p", book, day(9), edit warnings)
}

// Returns the numbers of the documents that are bundled.
fn send(edit book: Ledger, rows: Str) -> List<Text> {
  state = scan_list(book, rows)
  issued = book.issue(state.contract, state.documents.values(), day(9)) else return []
  issued.items.map(item => copy item.document)
}

test "no change of number makes a new document of a file that was sent" (serial: u32) {
  var book = Ledger.new()
  verdict = each(Verdict.all)
  for revision in ["A", "B"] {
    Fs.files["p/{revision}.pdf"] = revision.bytes
    expect send(edit book, "GA-1,Valve,{revision},{revision}.pdf") == ["GA-1"]
    book.record_review("GA-1", revision, review_of(verdict, 9))
  }

  Fs.files["p/moved.pdf"] = each("A", "B").bytes
  row = "{serial},Valve,{each("B", "C")},moved.pdf"
  expect scan_list(book, row) fails Refused { .. }

  // It's a new document if the old one is still listed, or if its file is new.
  if each(false, true) {
    expect send(edit book, "GA-1,Valve,,\n{row}") == ["{serial}"]
  } else {
    Fs.files["p/moved.pdf"] = "new".bytes
    expect send(edit book, row) == ["{serial}"]
  }

  expect send(edit book, row) == []
}

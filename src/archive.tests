import file_details
import system { FakeDisk }
import ./document { Document }
import ./samples { contract, day, listed_at, no_answers }

with Fs, Disk, FileInfo, FileControl = FakeDisk.new()

// Does the first half of a run, on a file whose checksum was taken when it held "valve".
fn stage_next(edit book: Ledger, number: Str, file: Str, contents: Str = "valve") {
  io.make_folders("p")
  io.save(path_in("p", file), contents)
  checksum = codec.hex(sha256.sha256("valve"))
  listed = Document { ..listed_at("A", number), file, content: :present(checksum) }
  issued = book.issue(contract, [listed], no_answers, day(1)) else panic("the document is new")
  stage("p", issued, book.covers[issued.number - 1])
}

fn warnings_for(book: Ledger) -> List<Text> {
  var warnings = List<Text>()
  check_covers("p", book, edit warnings)
  warnings
}

test "a file that changes during the run isn't sent under its old checksum" {
  var book = Ledger.new()
  expect stage_next(edit book, "GA-1", "ga.pdf", contents: "edited") fails Refused {
    problems: ["ga.pdf changed during the run, so run it again"],
  }
}

test "a staged bundle that the ledger never saved is discarded" {
  var unsaved = Ledger.new()
  stage_next(edit unsaved, "GA-1", "ga.pdf")
  expect publish("p", Ledger.new()) == []
  expect io.list_names("p") == ["ga.pdf"]
}

test "a bundle has none of the files that a stopped run staged under its number" {
  var unsaved = Ledger.new(), book = Ledger.new()
  stage_next(edit unsaved, "GA-1", "ga.pdf")
  stage_next(edit book, "WP-1", "wp.pdf")
  expect publish("p", book) == ["T-0001"]
  expect io.list_names("p/issued/T-0001/files") == ["wp.pdf"]
  expect io.read_text("p/issued/T-0001/cover.html") == book.covers[0]
}

test "a bundle that was saved but not published goes out with the next" {
  var book = Ledger.new()
  stage_next(edit book, "GA-1", "ga.pdf")
  expect warnings_for(book)
    == ["the run that issued T-0001 was cut short, and the next run will finish it"]

  stage_next(edit book, "WP-1", "wp.pdf")
  expect publish("p", book) == ["T-0001", "T-0002"]
  expect io.list_names("p/issued/T-0001/files") == ["ga.pdf"]
  expect warnings_for(book) == []
}

test "publishing never replaces what's in issued/" {
  var book = Ledger.new()
  stage_next(edit book, "GA-1", "ga.pdf")
  io.make_folders("p/issued/T-0001")
  io.save("p/issued/T-0001/cover.html", "the original")
  expect publish("p", book) fails io.Error { reason: :exists, .. }
  expect io.read_text("p/issued/T-0001/cover.html") == "the original"
}

test "bundles go by their numbers, even past 9999, and other folders don't count" {
  for name in ["T-10000", "T-9999", "T-0002", "T-0003 copy", "T-4", "T-0000", "notes"] {
    io.make_folders("issued/{name}")
  }

  expect bundles_in("issued") == [2, 9999, 10_000]
}

test "whatever has become of a cover sheet, it's one warning, and the others are still checked" {
  var book = Ledger.new()
  for number in ["GA-1", "WP-1", "WP-2"] { stage_next(edit book, number, "{number}.pdf") }
  _ = publish("p", book)
  io.save("p/issued/T-0003/cover.html", "edited")

  path: Path = if each(false, true) { "p/issued/T-0001/cover.html" } else { "p/issued/T-0001" }
  fate = each("denied", "removed", "file", "folder", "broken link", "loop")
  if fate != "denied" { io.remove_tree(path) }
  match fate {
    "denied" => Fs.denied = ["p/issued/T-0001/cover.html"]
    "file" => io.save(path, "other")
    "folder" => io.make_folders(path)
    "broken link" => file_details.make_symlink("gone", path)
    "loop" => file_details.make_symlink("../T-0001/cover.html", path)
    else => {}
  }

  expect warnings_for(book).map(warning => copy warning.cut(' ').0)
    == ["issued/T-0001/cover.html", "issued/T-0003/cover.html"]
}

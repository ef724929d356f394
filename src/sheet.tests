import ./samples { each_lookalike, unseen }

fn read_cells(bytes: [u8]) -> List<Text> {
  var problems = List<Text>()
  rows = Sheet { name: "x.csv", bytes }.rows(["a", "b_c"], edit problems)
  problems + rows.map(row => "{row.place}={row.text("a")}|{row.text("b_c")}")
}

test "a sheet from a Norwegian spreadsheet is read" {
  expect read_cells("\u{feff}A; B c;Notes\r\n;;\r\n'01;\u{a0}Hus, øvre, del, to ;x\r\n")
    == ["x.csv, row 3=01|Hus, øvre, del, to"]
}

test "a damaged sheet gives no rows" {
  expect read_cells("") == ["x.csv: there's no column named a"]
  expect read_cells("a,b\n1,2\n") == ["x.csv: there's no column named b_c"]
  expect read_cells("a,b_c\n1,2\n3,\"4") == ["x.csv, line 3: a quote isn't closed"]
  expect read_cells("\"x\";\"y\"\n") == ["x.csv: there's no column named a"]
  expect read_cells([0xf8]) == ["x.csv: it isn't UTF-8, so save it as CSV UTF-8"]
}

test "a cell is never dropped for a second column of its name, or for a stray comma" {
  expect read_cells("a,b_c,B c\n1,2,\n") == ["x.csv, line 1: two columns have the same name"]
  expect read_cells("a,b_c\n1,Too thin, and long\n")
    == ["x.csv, line 2: a row has a different number of cells than the header"]
}

test "any bytes give either rows or one problem" (bytes: List<u8>) {
  var problems = List<Text>()
  rows = Sheet { name: "x.csv", bytes: concat(["a,b\n", bytes]) }.rows(["a"], edit problems)
  expect problems.is_empty() or (problems.size == 1 and rows.is_empty())
}

test "only a date that has one meaning is accepted" {
  expect parse_date(each("2027-03-01", "01.03.2027", "1.3.2027")) == Date.of(2027, 3, 1)
  expect parse_date(each("01.03.27", "1/3/2027", "29.02.2027", "..2027", "2027.03.01")) is none
}

test "a column is found by how its heading looks" {
  expect read_cells("a,\"{each_lookalike("B c")}\"\n1,2\n") == ["x.csv, row 2=1|2"]
}

test "a cell is blank exactly when nothing in it shows" {
  padding = "{each(unseen)}{each("", " ", "\u{a0}")}{each(unseen)}"
  expect read_cells("a,b_c\n1,{padding}\n{padding},\n") == ["x.csv, row 2=1|"]

  mark = each("-", "ø", "✓")
  expect read_cells("a,b_c\n1,{padding}{mark}\n") == ["x.csv, row 2=1|{padding}{mark}"]
}

test "a heading may be wrapped in its cell" {
  expect read_cells("a;b_c;\"Intern\nmerknad\"\r\n1;2;x\r\n") == ["x.csv, row 2=1|2"]
}

test "nothing in another column changes how a sheet is read" (words: Text, note: Text) {
  heading = "x{each("", "\n", "\r\n", ",,,,", ";;;;", "\t\t\t\t", "||||", "\"")}{words}"
  var writer = csv.Writer.for_programs(each(',', ';', '\t', '|'))
  at = each(0..3)
  var headings: List<Text> = ["a", "b_c"], cells: List<Text> = ["1", "2"]
  headings.insert(at, heading)
  cells.insert(at, note)
  writer.write_row(headings)
  writer.write_row(cells)
  expect read_cells("{each("", "\u{feff}")}{writer.take_text()}") == ["x.csv, row 2=1|2"]
}

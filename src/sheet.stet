// Reads a CSV file that a person keeps in a spreadsheet.
import csv
import time { Date }
import unicode
import ./cell_text { column_name, is_blank, to_code }

pub data Sheet { name: Text, bytes: List<u8> }

// What's wrong with a row, in words for the user.
pub data Invalid { message: Text }

pub type Row { place: Text, cells: Map<Text, Text> }

// Returns the rows that aren't blank. If the file is damaged or lacks one of the columns, that's
// added to `problems`.
pub fn Sheet.rows(self, columns: [Str], edit problems: List<Text>) -> List<Row> {
  @parse(columns) catch e {
    problems.push(match e {
      csv.ParseError(damage) => "{@name}, line {damage.line}: {damage.kind.message()}"
      Invalid(invalid) => "{@name}: {invalid.message}"
    })

    []
  }
}

fn Sheet.parse(self, columns: [Str]) -> List<Row> {
  text = @bytes.utf8() else fail Invalid { message: "it isn't UTF-8, so save it as CSV UTF-8" }

  var reader = csv.named_reader(text, separator_of(text, columns))
  reader.rename_columns(column_name)
  for column in columns {
    if not reader.names.has(column) { fail Invalid { message: "there's no column named {column}" } }
  }

  var rows = List<Row>()
  while reader.next() {
    var cells = Map<Text, Text>()
    for at, cell in reader.row {
      typed = csv.unescape_formula(cell)
      cells[reader.names[at]] = if is_blank(typed) { "" } else { unicode.trim(typed) }
    }

    if cells.any((_, cell) => not cell.is_empty()) {
      rows.push(Row { place: "{@name}, row {reader.row_number}", cells })
    }
  }

  rows
}

const separators: [csv.Separator; 4] = [',', ';', '\t', '|']

// The one that finds the most of these columns, and then the most headings.
fn separator_of(text: Str, columns: [Str]) -> csv.Separator {
  separators.max_by(separator => {
    var reader = csv.reader(text, separator)
    _ = reader.next() catch _ { return (0, 0) }  // The quotes don't fit this separator.
    names = reader.row.map(heading => column_name(heading))
    (columns.count(column => names.has(column)), names.size)
  }) else panic("there are separators to choose from")
}

// Goes on past an invalid row, so that one run shows all of the problems.
pub fn each_row(rows: [Row], edit problems: List<Text>, handle: fn(Row) fails Invalid) {
  for row in rows {
    handle(row) catch invalid { problems.push("{row.place}: {invalid.message}") }
  }
}

// A column that the sheet may leave out reads as blank.
pub fn Row.text(self, column: Str) -> Text { @cells.get(column) else "" }

pub fn Row.has(self, column: Str) -> Bool { not @text(column).is_empty() }

pub fn Row.required(self, column: Str) -> Text {
  if not @has(column) { fail Invalid { message: "{column} is blank" } }
  @text(column)
}

pub fn Row.code(self, column: Str) -> Text { to_code(@required(column)) }

pub fn Row.date(self, column: Str) -> Date {
  parse_date(@required(column))
    else fail Invalid { message: "{column} has to be a date, as 2027-03-31 or 31.03.2027" }
}

fn parse_date(text: Str) -> Date? {
  [day, month, year] = text.split('.').list() else return Date.parse(text)
  Date.parse("{year}-{month.pad_start(2, '0')}-{day.pad_start(2, '0')}")
}

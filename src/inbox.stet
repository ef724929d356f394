// Finds the review sheets in a project's reviews/ folder.
import io
import ./sheet { Sheet }

// A workbook may hold comments, so it's a mistake unless it has been saved as CSV too. A link may
// lead to some, and the walk doesn't follow it, so that's a mistake too.
pub fn review_sheets(
  folder: Path,
  edit problems: List<Text>,
  edit warnings: List<Text>,
) -> List<Sheet> {
  inbox: Path = "{folder}/reviews"
  if not io.exists(inbox) { return [] }

  var sheets = List<Sheet>(), unread = List<Text>()
  for entry in io.walk(inbox, below => not is_hidden(below)) {
    if entry.stat.kind == :folder or is_hidden(entry.name) { continue }
    name = "reviews/{entry.name}"
    if entry.stat.kind == :link {
      problems.push("{name}: it's a symbolic link, so replace it with the file or folder itself")
    } else if name.lower_ascii().ends_with(".csv") {
      sheets.push(Sheet { name, bytes: io.read(entry.path) })
    } else {
      unread.push(name)
    }
  }

  saved_as_csv = Set.of(sheets.map(each => without_ending(each.name)))
  for name in unread {
    if is_workbook(name) and not saved_as_csv.has(without_ending(name)) {
      problems.push(
        "{name}: it's a workbook, so save it as CSV UTF-8, named {without_ending(name)}.csv"
      )
    } else {
      warnings.push("{name} wasn't read, since it isn't a .csv file")
    }
  }

  sheets
}

fn is_workbook(name: Str) -> Bool {
  [".xlsx", ".xlsm", ".xls", ".ods"].any(ending => name.lower_ascii().ends_with(ending))
}

fn without_ending(name: Str) -> Text { name.cut_last('.').0 }

// Spreadsheets keep such files beside the ones that they have open.
fn is_hidden(path: Str) -> Bool {
  name = path.cut_last('/').1 else path
  name.starts_with(".") or name.starts_with("~$")
}

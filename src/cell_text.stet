// What the text in a cell means. Typing, pasting and saving a sheet can all change a text without
// changing what was meant, and each kind of cell allows for that in its own way.
//
//   Cell                  Read as                          Compared by
//   any                   empty, if is_blank
//   a heading             column_name
//   a document's number   to_code                          the code itself
//   a revision            to_code                          plain_code, with those that were sent
//   a comment's number    to_code, without_leading_zeros
//   a step's name         written                          step_key
//   a comment             written                          with_line_feeds
//
// Document numbers that only look alike are never taken for each other. They're mistakes: as_seen
// finds two on the list, and plain_code finds one that has replaced a number that was sent.
//
// is_spreadsheet_error applies to answers and to the names on a cover sheet, through the types
// Answer and CoverText. Other cells may hold such an error, and so can name one that was issued.
import unicode

pub fn is_blank(text: Str) -> Bool { as_seen(text).is_empty() }

pub fn column_name(heading: Str) -> Text { as_seen(heading).lower_ascii().replace(" ", "_") }

// A document's number, a revision or a comment's number, which is the same in any case of letters.
pub fn to_code(text: Str) -> Text { unicode.upper(unicode.name_key(text)) }

// What's left of a revision or a document's number, however it was typed, pasted or saved.
pub fn plain_code(code: Str) -> Text { without_leading_zeros(as_seen(code)) }

// A spreadsheet drops them from a cell that has nothing but digits.
pub fn without_leading_zeros(code: Str) -> Text {
  if code.is_empty() or not code.bytes.all(byte => byte.is_digit()) { return code }
  code[min(code.skip(0, "0"), code.size - 1)..]
}

pub fn step_key(name: Str) -> Text { unicode.name_key(as_seen(name)) }

// Saving a sheet again can change the kind of its line breaks.
pub fn with_line_feeds(text: Str) -> Text { text.replace("\r\n", "\n").replace("\r", "\n") }

// A single word that begins with # and then a letter, such as #N/A, or #I/T in Norwegian.
pub fn is_spreadsheet_error(text: Str) -> Bool {
  rest = unicode.trim_where(text, char => not is_visible(char)).strip_prefix("#") else return false
  rest.chars.first_where(char => is_visible(char)) is some(first)
    and unicode.is_letter(first)
    and not rest.chars.any(char => char.is_space())
}

// The text with no invisible characters, one kind of dash, and one space between words.
pub fn as_seen(text: Str) -> Text {
  var seen = ""
  for char in text.chars {
    if char.is_space() {
      seen.push(' ')
    } else if unicode.category(char) == :dash_punctuation {
      seen.push('-')
    } else if is_visible(char) {
      seen.push_char(char)
    }
  }

  seen.words().list().join(" ")
}

fn is_visible(char: Char) -> Bool {
  not (char.is_space() or unicode.category(char) == :control or unicode.is_default_ignorable(char))
}

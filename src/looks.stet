// Text that's typed or pasted into a sheet can differ in ways that nobody sees.
import unicode

pub fn is_visible(char: Char) -> Bool {
  not (char.is_space() or unicode.category(char) == :control or unicode.is_default_ignorable(char))
}

// The text with no invisible characters, one kind of dash, and one space between words. It's for
// comparing names, which the ledger keeps as they were written.
pub fn as_seen(text: Str) -> Text {
  var seen = ""
  for char in text.chars {
    if char.is_space() {
      seen.push(' ')
    } else if unicode.category(char) == :dash_punctuation {
      seen.push('-')
    } else if is_visible(char) {
      seen.push_char(char)
    }
  }

  seen.words().list().join(" ")
}

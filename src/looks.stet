// Text that's typed or pasted into a sheet can differ in ways that nobody sees.
import unicode

// The text with no invisible characters, one kind of dash, and one space between words. It's for
// comparing names, which the ledger keeps as they were written.
pub fn as_seen(text: Str) -> Text {
  var seen = ""
  for char in text.chars {
    category = unicode.category(char)
    if char.is_space() {
      seen.push(' ')
    } else if category == :dash_punctuation {
      seen.push('-')
    } else if category != :control and not unicode.is_default_ignorable(char) {
      seen.push_char(char)
    }
  }

  seen.words().list().join(" ")
}

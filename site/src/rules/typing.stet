// This reads a number that was typed into a field.
import unicode

// Returns what can be seen of an entry. Copied text often brings spaces and invisible marks along.
pub fn tidied(typed: Str) -> Text {
  var seen = ""
  for char in typed.chars {
    if not unicode.is_default_ignorable(char) { seen.push_char(char) }
  }

  unicode.trim(seen)
}

// Reads a whole number, in any keyboard's digits. Nothing is rounded, so even 14,0 isn't one.
pub fn whole_number(entry: Str) -> Int? {
  var plain = ""
  for char in entry.replace("−", "-").chars {
    if unicode.digit_value(char) is some(digit) {
      plain.add("{digit}")
    } else {
      plain.push_char(char)
    }
  }

  plain.to_int()
}

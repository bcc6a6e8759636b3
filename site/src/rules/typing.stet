// This reads a time that was typed into a field, or pasted into one.
import unicode
import ./junction { ClearingTime, CycleTime }

// This has what can be seen of an entry that was refused, for the message to quote.
pub data NotATime { entry: Text }

// Returns none for a blank, which says that there's no conflict.
pub fn clearing_time(typed: Str) -> ClearingTime? {
  spec seen = tidied(typed)
  claim succeeds == (seen.is_empty() or whole_number(seen) is some(number) and 0 <= number <= 60)
  claim if succeeds {
    if result is some(seconds) { whole_number(seen) == Int(seconds) } else { seen.is_empty() }
  }

  entry = tidied(typed)
  if entry.is_empty() { return none }
  number = whole_number(entry) else fail NotATime { entry }
  ClearingTime.of(number) else fail NotATime { entry }
}

pub fn cycle_time(typed: Str) -> CycleTime {
  spec seen = tidied(typed)
  claim succeeds == (whole_number(seen) is some(number) and 20 <= number <= 180)
  claim if succeeds { whole_number(seen) == Int(result) }

  entry = tidied(typed)
  number = whole_number(entry) else fail NotATime { entry }
  CycleTime.of(number) else fail NotATime { entry }
}

// Returns what can be seen of an entry. Copied text often brings spaces and invisible marks along.
fn tidied(typed: Str) -> Text {
  claim if is_visible_ascii(typed) { result == typed }
  claim if has_decimals(typed) { has_decimals(result) }

  var seen = ""
  for char in typed.chars {
    invariant if is_visible_ascii(typed) { seen + _rest == typed }
    invariant if has_decimals(typed) { has_decimals(seen) or has_decimals(_rest) }

    if not unicode.is_default_ignorable(char) { seen.push_char(char) }
  }

  unicode.trim(seen)
}

// Reads a whole number, in any keyboard's digits. Nothing is rounded, so even 14,0 isn't one.
fn whole_number(entry: Str) -> Int? {
  claim if is_visible_ascii(entry) { result == entry.to_int() }
  claim if has_decimals(entry) { result is none }

  var respelled = ""
  for char in entry.chars {
    invariant if is_visible_ascii(entry) { respelled + _rest == entry }
    invariant if has_decimals(entry) { has_decimals(respelled) or has_decimals(_rest) }

    if char == '−' {
      respelled.push('-')
    } else if unicode.digit_value(char) is some(digit) {
      respelled.add("{digit}")
    } else {
      respelled.push_char(char)
    }
  }

  respelled.to_int()
}

// Whether an entry has only the letters, digits and signs of ASCII.
spec fn is_visible_ascii(entry: [u8]) -> Bool {
  every byte in entry { '!' <= byte <= '~' }
}

spec fn has_decimals(entry: [u8]) -> Bool { entry.has(',') or entry.has('.') }

// A time that's typed as the page shows it is taken, as just that time.
pub proof fn times_read_back(seconds: ClearingTime, cycle: CycleTime) {
  claim clearing_time("{seconds}") == seconds and cycle_time("{cycle}") == cycle
  claim clearing_time("") is none
}

// The harm is that 14,5 is taken as 14, or as a blank, and someone is left too little time.
pub proof fn decimals_are_refused(typed: Str) {
  require has_decimals(typed)
  claim clearing_time(typed) fails _ and cycle_time(typed) fails _
}

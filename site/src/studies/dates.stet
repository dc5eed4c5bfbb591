// Dates as a catalogue gives them, such as "c. 1350", "1325-75" or "14th century".
import unicode
import ../rules/years { Span, first_year, last_year, range_ends }
import ./names { tidied }

pub const circa_years = 10

// A word comes before any shorter one that it starts with.
const circa_words: List<Text> = ["ca.", "ca", "c.", "c", "um"]

// `wording` is the date as it was typed, unless that was just its years.
pub data Date { years: Span, wording: Text? = none }

pub fn Date.read(typed: Str) -> Date? {
  if Span.read(typed) is some(years) { return Date { years } }
  Date { years: try worded_years(unicode.name_key(tidied(typed))), wording: "{typed}" }
}

fn worded_years(text: Str) -> Span? {
  if century_named(text) is some(number) { return century(number) }
  word = circa_words.first_where(it => text.starts_with(it)) else return range(text)
  rest = text[word.size..].trim()
  if rest.parse_digits(10) is some(year) { around(year) } else { range(rest) }
}

fn range(text: Str) -> Span? {
  (start, end) = try range_ends(text)
  (from, to) = (try start.parse_digits(10), try end.parse_digits(10))
  if end.size == 2 { short_range(from, to) } else { Span.of(from, to) }
}

fn century_named(text: Str) -> Int? {
  (digits, rest) = unicode.split_prefix_where(text, c => c.is_digit())
  number = try digits.parse_digits(10)

  // The 21st is the only century in range that doesn't end in "th".
  english = if number == 21 { "st century" } else { "th century" }
  if rest == english or rest == ". öld" { number } else { none }
}

fn around(year: Int) -> Span? {
  claim (result is not none) == (800 <= year <= 2100)
  claim if result is some(span) {
    every other: Int {
      span.has(other) == (800 <= other <= 2100 and -10 <= other - year <= 10)
    }
  }

  if not (first_year <= year <= last_year) { return none }
  Span.of(max(year - circa_years, first_year), min(year + circa_years, last_year))
}

fn short_range(from: Int, last_digits: Int) -> Span? {
  require 0 <= last_digits <= 99
  claim if result is some(span) {
    span.from == from and span.to / 100 == from / 100 and span.to % 100 == last_digits
  }

  claim if 800 <= from < 2100 { (result is not none) == (from % 100 <= last_digits) }

  if not (first_year <= from <= last_year) { return none }
  Span.of(from, from / 100 * 100 + last_digits)
}

fn century(number: Int) -> Span? {
  claim (result is not none) == (9 <= number <= 21)
  claim if result is some(span) {
    every year in 800..=2100 { span.has(year) == (year / 100 + 1 == number) }
  }

  end = try number.checked_mul(100)
  Span.of(try end.checked_sub(100), end - 1)
}

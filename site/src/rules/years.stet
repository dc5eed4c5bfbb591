// Years, and the ranges of years by which manuscripts are dated.

// From the earliest skaldic verse to a little beyond the present.
pub const first_year = 800
pub const last_year = 2100

pub type Year = Int where first_year <= it <= last_year

// What's known of a year or a number of years. An end that's none is open.
pub data Bounds { low: Int? = none, high: Int? = none }

pub spec fn Bounds.has(self, number: Int) -> Bool {
  (@low else number) <= number <= (@high else number)
}

// Both ends are included, so an exact date is a span of one year.
pub data Span { from: Year, to: Year } where from <= to

pub fn Span.of(from: Int, to: Int) -> Span? {
  if not (first_year <= from <= to <= last_year) { return none }
  Span { from, to }
}

pub fn Span.length(self) -> Int { @to - @from + 1 }

pub fn Span.has(self, year: Int) -> Bool { @from <= year <= @to }

pub fn Span.overlaps(self, other: Span) -> Bool { @from <= other.to and other.from <= @to }

// A year runs from its number up to the next, so the middle of 1400 is 1400.5.
pub fn Span.middle(self) -> F64 { F64(@from + @to + 1) / 2.0 }

pub fn Span.text(self) -> Text {
  if @from == @to { "{@from}" } else { "{@from}–{@to}" }
}

// Reads "1350", or "1325-1375".
pub fn Span.read(text: Str) -> Span? {
  (from, to) = range_ends(text) else (text.trim(), text.trim())
  Span.of(try from.to_int(), try to.to_int())
}

// What's on each side of the first hyphen or dash, if there is one.
pub fn range_ends(text: Str) -> (Text, Text)? {
  plain = text.replace("–", "-").replace("—", "-")
  (from, to) = plain.cut('-')
  (from.trim(), (try to).trim())
}

expect Span.read("1350") == Span { from: 1350, to: 1350 }
expect Span.read(" 1325 - 1375 ") == Span { from: 1325, to: 1375 }
expect Span.read(each("", "c. 1350", "1375-1325", "1325-75", "1325-", "799", "2101")) is none

test "a span reads back as it's written" (span: Span) { expect Span.read(span.text()) == span }

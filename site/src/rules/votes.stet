// How much a quotation, and a writer, count for in a run of years.
//
// Weights are whole billionths, so that the rules about them hold exactly. They're running totals,
// of all that falls before a year. The weight of a run of years is the difference of two of those,
// so rounding can't lose a part or count it twice.
import ./quotation { Form, LateCopies, Quotation }
import ./years { Span }

part proofs/votes

// The weight of one quotation, or of one writer. A range of a thousand years has to be cut so
// finely that the rounding stays far below the thousandth of a percent to which shares are
// compared.
pub const whole = 1_000_000_000

pub table Weighting | label: Str {
  by_writer         | "Each writer"
  by_quotation      | "Each quotation"
}

pub data Method { weighting: Weighting = :by_writer, late_copies: LateCopies = :set_aside }

// `older` and `newer` follow the method's weighting. `writers` measures how much evidence there is,
// and gives each writer one vote whatever the weighting.
pub data Tally { older: Int = 0, newer: Int = 0, writers: Int = 0 }

pub fn Tally.plus(self, other: Tally) -> Tally {
  Tally {
    older: @older + other.older,
    newer: @newer + other.newer,
    writers: @writers + other.writers,
  }
}

pub fn Tally.minus(self, other: Tally) -> Tally {
  Tally {
    older: @older - other.older,
    newer: @newer - other.newer,
    writers: @writers - other.writers,
  }
}

// A quotation is spread evenly over the years of its date.
pub fn part_before(date: Span, year: Int) -> Int {
  claim result == portion(date, year)

  if year <= date.from { return 0 }
  if year > date.to { return whole }
  whole * (year - date.from) / date.length()
}

pub fn parts_before(
  quotations: [Quotation],
  form: Form,
  late_copies: LateCopies,
  year: Int,
) -> Int {
  claim result == parts(quotations, form, late_copies, year)

  quotations.sum(it => if it.form == form { part_before(it.date(late_copies), year) } else { 0 })
}

// What one writer adds to the years before `year`, given all of theirs that's counted.
pub fn vote_before(own: [Quotation], method: Method, year: Int) -> Tally {
  claim every column: Column { result.get(column) == vote(own, method, year, column) }

  if own.is_empty() { return Tally {} }
  older = parts_before(own, :older, method.late_copies, year)
  newer = parts_before(own, :newer, method.late_copies, year)

  // One side rounds down and the other up, so that together they come to exactly one vote.
  (older_vote, newer_vote) = (older / own.size, newer.ceil_div(own.size))
  writers = older_vote + newer_vote
  match method.weighting {
    :by_writer => Tally { older: older_vote, newer: newer_vote, writers }
    :by_quotation => Tally { older, newer, writers }
  }
}

// The same arithmetic without limits on its numbers, for claims to refer to.

pub type Column = older | newer | writers

pub spec fn Tally.get(self, column: Column) -> Int {
  match column {
    :older => @older
    :newer => @newer
    :writers => @writers
  }
}

pub spec fn portion(date: Span, year: Int) -> Int {
  claim 0 <= result <= whole
  claim if year <= date.from { result == 0 }
  claim if year > date.to { result == whole }

  length = date.to - date.from + 1
  whole * min(max(year - date.from, 0), length) / length
}

pub spec fn parts(quotations: [Quotation], form: Form, late_copies: LateCopies, year: Int) -> Int {
  claim 0 <= result

  quotations.sum(it => if it.form == form { portion(it.date(late_copies), year) } else { 0 })
}

pub spec fn vote(own: [Quotation], method: Method, year: Int, column: Column) -> Int {
  if own.size == 0 { return 0 }
  older = parts(own, :older, method.late_copies, year)
  newer = parts(own, :newer, method.late_copies, year)
  shared_among = if method.weighting == :by_writer or column == :writers { own.size } else { 1 }
  (if column == :newer { 0 } else { older / shared_among })
    + (if column == :older { 0 } else { (newer + shared_among - 1) / shared_among })
}

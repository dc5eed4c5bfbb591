// The evidence half-century by half-century, with no crowds and no smoothing.
import ./ledger { Ledger, counted, split_by_writer, writers_in, written_by }
import ./quotation { Form, LateCopies, Quotation, years_covered }
import ./repeats { is_repeated }
import ./votes { Method, parts, parts_before, whole }
import ./years { Span, first_year, last_year }

part proofs/periods

const period_years = 50

// A share is worked out in trillionths of a vote. In billionths, a prolific writer's part of a
// period could be so small that the rounding moved it by a whole percent.
const fine = 1_000_000_000_000

// The years `from` to `to`, with both included. `older` and `newer` count quotations, in
// billionths, whatever the weighting. `percent` is the newer form's share of the votes, if there
// are any.
pub data Period { from: Int, to: Int, older: Int, newer: Int, percent: Int? }

pub data Periods { half_centuries: List<Period>, all: Period }

pub fn by_half_century(quotations: [Quotation], method: Method) -> Periods? {
  spec evidence = counted(quotations, method.late_copies)
  claim (result is none) == (evidence.size == 0)
  claim if result is some(periods) { periods.are_those_of(evidence, method) }

  kept = quotations.filter(it => it.is_counted(method.late_copies))
  covered = try years_covered(kept, method.late_copies)
  writers = split_by_writer(kept)
  (first, last) = (covered.from / period_years, covered.to / period_years)
  half_centuries = List.filled_by(last - first + 1, i => {
    from = (first + i) * period_years
    Period(kept, writers, method, from, from + period_years - 1)
  })

  Periods { half_centuries, all: Period(kept, writers, method, first_year, last_year) }
}

fn Period.new(
  kept: [Quotation],
  writers: [List<Quotation>],
  method: Method,
  from: Int,
  to: Int,
) -> Period {
  proved require first_year <= from <= to, writers.size == writers_in(kept).size
  proved require every i, own in writers { own == written_by(kept, writers_in(kept)[i]) }
  claim result.from == from and result.to == to and result.measures(kept, method)

  Period {
    from,
    to,
    older: count_between(kept, :older, method.late_copies, from, to),
    newer: count_between(kept, :newer, method.late_copies, from, to),
    percent: rounded_percent(
      writers.sum(own => vote_between(own, :older, method, from, to)),
      writers.sum(own => vote_between(own, :newer, method, from, to)),
    ),
  }
}

fn count_between(
  kept: [Quotation],
  form: Form,
  late_copies: LateCopies,
  from: Int,
  to: Int,
) -> Int {
  parts_before(kept, form, late_copies, to + 1) - parts_before(kept, form, late_copies, from)
}

// What one writer gives a form in those years, from all of theirs that's counted.
fn vote_between(own: [Quotation], form: Form, method: Method, from: Int, to: Int) -> Int {
  claim result == writers_vote(own, form, method, from, to)

  total = own.sum(it => {
    if it.form == form { part_between(it.date(method.late_copies), form, from, to) } else { 0 }
  })

  if method.weighting == :by_quotation {
    total
  } else {
    quotient_favoring_newer(total, own.size, form)
  }
}

fn part_between(date: Span, form: Form, from: Int, to: Int) -> Int {
  claim result == fine_part(date, form, from, to)

  years = min(date.to, to) - max(date.from, from) + 1
  if years <= 0 { 0 } else { quotient_favoring_newer(fine * years, date.length(), form) }
}

// The newer form is rounded up and the older down, so that a share of exactly 12½% can't come out a
// hair under, and be shown as 12%. The ledger's running totals can err either way.
fn quotient_favoring_newer(amount: Int, among: Int, form: Form) -> Int {
  if form == :newer { amount.ceil_div(among) } else { amount / among }
}

fn rounded_percent(older: Int, newer: Int) -> Int? {
  proved require older >= 0, newer >= 0
  claim is_share(result, older, newer)

  total = older + newer
  if total == 0 { none } else { (200 * newer + total) / (2 * total) }
}

// What the table means, for claims to refer to. `kept` has only quotations that are counted.

pub spec fn Periods.are_those_of(self, kept: [Quotation], method: Method) -> Bool {
  rows = @half_centuries
  rows.size > 0
    and rows[0].from % 50 == 0
    and (every i, row in rows {
      row.from == rows[0].from + 50 * i and row.to == row.from + 49
    })
    and (every it in kept {
      date = it.date(method.late_copies)
      rows[0].from <= date.from and date.to <= rows[rows.size - 1].to
    })
    and (any it in kept { it.date(method.late_copies).from <= rows[0].to })
    and (any it in kept { it.date(method.late_copies).to >= rows[rows.size - 1].from })
    and (every row in rows { row.measures(kept, method) })
    and @all.from == first_year
    and @all.to == last_year
    and @all.measures(kept, method)
}

pub spec fn Period.measures(self, kept: [Quotation], method: Method) -> Bool {
  late_copies = method.late_copies
  @older == parts(kept, :older, late_copies, @to + 1) - parts(kept, :older, late_copies, @from)
    and @newer
      == parts(kept, :newer, late_copies, @to + 1) - parts(kept, :newer, late_copies, @from)
    and is_share(
      @percent,
      all_votes(kept, :older, method, @from, @to),
      all_votes(kept, :newer, method, @from, @to),
    )
}

// The true share is at most half a percent below it, and less than half a percent above it.
pub spec fn is_share(percent: Int?, older: Int, newer: Int) -> Bool {
  total = older + newer
  shown = percent else return total == 0
  total > 0 and (2 * shown - 1) * total <= 200 * newer < (2 * shown + 1) * total
}

pub spec fn all_votes(kept: [Quotation], form: Form, method: Method, from: Int, to: Int) -> Int {
  claim result >= 0

  writers_in(kept).sum(writer => writers_vote(written_by(kept, writer), form, method, from, to))
}

pub spec fn writers_vote(own: [Quotation], form: Form, method: Method, from: Int, to: Int) -> Int {
  claim result >= 0

  if own.size == 0 { return 0 }
  shared_among = if method.weighting == :by_writer { own.size } else { 1 }
  total = fine_parts(own, form, method.late_copies, from, to)
  (total + if form == :newer { shared_among - 1 } else { 0 }) / shared_among
}

pub spec fn fine_parts(
  own: [Quotation],
  form: Form,
  late_copies: LateCopies,
  from: Int,
  to: Int,
) -> Int {
  claim result >= 0

  own.sum(it => if it.form == form { fine_part(it.date(late_copies), form, from, to) } else { 0 })
}

pub spec fn fine_part(date: Span, form: Form, from: Int, to: Int) -> Int {
  claim result >= 0

  length = date.to - date.from + 1
  years = max(min(date.to + 1, to + 1) - max(date.from, from), 0)
  (fine * years + if form == :newer { length - 1 } else { 0 }) / length
}

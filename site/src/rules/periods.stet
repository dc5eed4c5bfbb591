// The evidence half-century by half-century, with no crowds and no smoothing.
import ./ledger { split_by_writer }
import ./quotation { Form, LateCopies, Quotation, years_covered }
import ./votes { Method, parts_before }
import ./years { Span, first_year, last_year }

const period_years = 50

// A share is worked out in trillionths of a vote. In billionths, a prolific writer's part of a
// period could be so small that the rounding moved it by a whole percent.
const fine = 1_000_000_000_000

// The years `from` to `to`, with both included. `older` and `newer` count quotations, in
// billionths, whatever the weighting. `percent` is the newer form's share of the votes, if there
// are any.
pub data Period { from: Int, to: Int, older: Int, newer: Int, percent: Int? }

pub data Periods { half_centuries: List<Period>, all: Period }

pub fn by_half_century(quotations: [Quotation], method: Method) -> Periods? {
  kept = quotations.filter(it => it.is_counted(method.late_copies))
  covered = try years_covered(kept, method.late_copies)
  writers = split_by_writer(kept)
  (first, last) = (covered.from / period_years, covered.to / period_years)
  half_centuries = List.filled_by(last - first + 1, i => {
    from = (first + i) * period_years
    Period(kept, writers, method, from, from + period_years - 1)
  })

  Periods { half_centuries, all: Period(kept, writers, method, first_year, last_year) }
}

fn Period.new(
  kept: [Quotation],
  writers: [List<Quotation>],
  method: Method,
  from: Int,
  to: Int,
) -> Period {
  Period {
    from,
    to,
    older: count_between(kept, :older, method.late_copies, from, to),
    newer: count_between(kept, :newer, method.late_copies, from, to),
    percent: rounded_percent(
      writers.sum(own => vote_between(own, :older, method, from, to)),
      writers.sum(own => vote_between(own, :newer, method, from, to)),
    ),
  }
}

fn count_between(
  kept: [Quotation],
  form: Form,
  late_copies: LateCopies,
  from: Int,
  to: Int,
) -> Int {
  parts_before(kept, form, late_copies, to + 1) - parts_before(kept, form, late_copies, from)
}

// What one writer gives a form in those years, from all of theirs that's counted.
fn vote_between(own: [Quotation], form: Form, method: Method, from: Int, to: Int) -> Int {
  total = own.sum(it => {
    if it.form == form { part_between(it.date(method.late_copies), form, from, to) } else { 0 }
  })

  if method.weighting == :by_quotation { total } else { divided(total, own.size, form) }
}

fn part_between(date: Span, form: Form, from: Int, to: Int) -> Int {
  years = min(date.to, to) - max(date.from, from) + 1
  if years <= 0 { 0 } else { divided(fine * years, date.length(), form) }
}

// The newer form is rounded up and the older down, so that a share of exactly 12½% can't come out a
// hair under, and be shown as 12%. The ledger's running totals can err either way.
fn divided(amount: Int, among: Int, form: Form) -> Int {
  if form == :newer { amount.ceil_div(among) } else { amount / among }
}

fn rounded_percent(older: Int, newer: Int) -> Int? {
  total = older + newer
  if total == 0 { none } else { (200 * newer + total) / (2 * total) }
}

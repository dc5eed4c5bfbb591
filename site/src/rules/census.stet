// The writers' votes in every 25 years, with no rounding.
//
// Billionths can't tell two votes from a hair less, and that decides where the gaps are. So a
// census cuts a vote into `unit` parts, where the unit is a multiple of every divisor that comes
// up. That can run to thousands of bits, so it's slow.
import big { Integer }
import ./ledger { split_by_writer, writers_in, written_by }
import ./quotation { LateCopies, Quotation }
import ./years { Span, first_year, last_year }

part proofs/census

// A gap is any run of this many years that holds fewer than this many writers' votes.
pub const gap_years = 25
pub const fewest_votes = 2

// Runs that start outside these years can't hold any votes.
pub const first_start = first_year - gap_years
pub const start_count = last_year + 1 - first_start

// Item i says whether the run from `first_start + i` holds too few votes.
pub fn thin_runs(kept: [Quotation], late_copies: LateCopies) -> List<Bool> {
  claim result.size == start_count
  claim every i, thin in result { thin == is_thin(kept, late_copies, first_start + i) }

  writers = split_by_writer(kept)
  unit = common_unit(writers, late_copies)
  totals = running_totals(writers, late_copies, unit)
  needed = unit.mul_int(fewest_votes)
  List.filled_by(start_count, i => {
    proof totals_tell_what_is_thin(kept, writers, late_copies, first_start + i, unit.value())
    totals[i + gap_years].sub(totals[i]).compare(needed) < 0
  })
}

fn common_unit(writers: [List<Quotation>], late_copies: LateCopies) -> Integer {
  claim result.value() > 0 and every own in writers { suits(result.value(), own, late_copies) }

  var unit = Integer.from_int(1)
  for at, own in writers {
    for i, quotation in own {
      invariant unit.value() > 0
        and every done in writers[..at] { suits(unit.value(), done, late_copies) }
      invariant every it in own[..i] {
        unit.value() % divisor_of(it.date(late_copies), own.size) == 0
      }

      unit = multiple_of(unit, quotation.date(late_copies).length() * own.size)
    }
  }

  unit
}

fn multiple_of(number: Integer, divisor: Int) -> Integer {
  proved require number.value() > 0, divisor > 0
  claim result.value() > 0 and result.value() % divisor == 0
  claim every other: Int {
    if other > 0 and number.value() % other == 0 { result.value() % other == 0 }
  }

  if divide(number, divisor).remainder.is_zero() { number } else { number.mul_int(divisor) }
}

// Item i is the votes of all the years before `first_start + i`.
fn running_totals(
  writers: [List<Quotation>],
  late_copies: LateCopies,
  unit: Integer,
) -> List<Integer> {
  proved require unit.value() > 0
  claim result.size == start_count + gap_years + 1
  claim every i, total in result {
    total.value() == total_before(writers, late_copies, first_start + i, unit.value())
  }

  var totals: List<Integer> = [Integer.from_int(0)], yearly = Integer.from_int(0)
  for i, step in steps(writers, late_copies, unit) {
    invariant every j, total in totals {
      total.value() == total_before(writers, late_copies, first_start + j, unit.value())
    }

    invariant yearly.value()
      == totals[i].value() - total_before(writers, late_copies, first_start + i - 1, unit.value())

    proof steps_add_up(writers, late_copies, first_start + i, unit.value())
    yearly = yearly.add(step)
    totals.push(totals[i].add(yearly))
  }

  totals
}

// Item i is how many more votes the year `first_start + i` has than the year before.
fn steps(writers: [List<Quotation>], late_copies: LateCopies, unit: Integer) -> List<Integer> {
  proved require unit.value() > 0
  claim result.size == start_count + gap_years
  claim every i, step in result {
    step.value() == step_in(writers, late_copies, first_start + i, unit.value())
  }

  var all = List.filled(start_count + gap_years, Integer.from_int(0))
  for own in writers {
    invariant all.size == start_count + gap_years

    add_steps(edit all, own, late_copies, unit)
  }

  all
}

fn add_steps(edit all: List<Integer>, own: [Quotation], late_copies: LateCopies, unit: Integer) {
  proved require unit.value() > 0, all.size == start_count + gap_years
  claim all.size == old all.size
  claim every i, step in all {
    step.value()
      == (old all)[i].value() + own_step(own, own.size, late_copies, first_start + i, unit.value())
  }

  for at, quotation in own {
    invariant every i, step in all {
      step.value()
        == (old all)[i].value()
          + own_step(own[..at], own.size, late_copies, first_start + i, unit.value())
    }

    date = quotation.date(late_copies)
    yearly = divide(unit, date.length() * own.size).quotient
    (start, end) = (date.from - first_start, date.to + 1 - first_start)
    all[start] = all[start].add(yearly)
    all[end] = all[end].sub(yearly)
  }
}

fn divide(number: Integer, divisor: Int) -> big.Division {
  proved require number.value() > 0, divisor > 0
  claim result.quotient.value() == number.value() / divisor
  claim result.remainder.value() == number.value() % divisor

  division = number.div_rem_floor(Integer.from_int(divisor)) else panic("the divisor is positive")
  division
}

// What too few votes means, for claims to refer to.

// Whether the 25 years from `start` hold fewer than two votes. With this unit, nothing is rounded.
pub spec fn is_thin(kept: [Quotation], late_copies: LateCopies, start: Int) -> Bool {
  opaque

  unit = exact_unit(kept.size)
  votes_held(kept, late_copies, start, unit) < 2 * unit
}

// A multiple of any date's length times any writer's number of quotations.
pub spec fn exact_unit(quotation_count: Int) -> Int {
  factorial((last_year - first_year + 1) * quotation_count)
}

pub spec fn votes_held(kept: [Quotation], late_copies: LateCopies, start: Int, unit: Int) -> Int {
  writers_in(kept).sum(writer => vote_held(written_by(kept, writer), late_copies, start, unit))
}

// A writer's vote is shared equally among their quotations, and each one's among its years.
pub spec fn vote_held(own: [Quotation], late_copies: LateCopies, start: Int, unit: Int) -> Int {
  own.sum(it => share_held(it.date(late_copies), own.size, start, unit))
}

pub spec fn share_held(date: Span, own_count: Int, start: Int, unit: Int) -> Int {
  if own_count < 1 { return 0 }
  years_held = max(min(date.to + 1, start + 25) - max(date.from, start), 0)
  unit * years_held / ((date.to - date.from + 1) * own_count)
}

spec fn factorial(n: Int) -> Int {
  opaque

  claim result > 0

  if n <= 0 { 1 } else { n * factorial(n - 1) }
}

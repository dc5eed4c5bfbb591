part of census

// Whether a vote of `unit` parts can be shared out among these quotations' years with none over.
spec fn suits(unit: Int, own: [Quotation], late_copies: LateCopies) -> Bool {
  every it in own { unit % divisor_of(it.date(late_copies), own.size) == 0 }
}

spec fn divisor_of(date: Span, own_count: Int) -> Int {
  claim result > 0

  (date.to - date.from + 1) * max(own_count, 1)
}

spec fn suits_all(unit: Int, kept: [Quotation], late_copies: LateCopies) -> Bool {
  unit > 0
    and every writer in writers_in(kept) { suits(unit, written_by(kept, writer), late_copies) }
}

proof fn multiples_stay_multiples(number: Int, divisor: Int, factor: Int) {
  require number >= 0, divisor > 0, factor >= 0, number % divisor == 0

  claim (number * factor) % divisor == 0
  claim number * factor / divisor == number / divisor * factor
}

proof fn factorial_is_a_multiple(n: Int, divisor: Int) {
  require 1 <= divisor <= n

  claim factorial(n) % divisor == 0

  if divisor < n { factorial_is_a_multiple(n - 1, divisor) }
}

proof fn factorial_suits(kept: [Quotation], late_copies: LateCopies, size: Int) {
  require kept.size <= size

  claim suits_all(exact_unit(size), kept, late_copies)

  prove every writer in writers_in(kept) {
    suits(exact_unit(size), written_by(kept, writer), late_copies)
  } by {
    spec own = written_by(kept, writer)
    prove every it in own {
      exact_unit(size) % divisor_of(it.date(late_copies), own.size) == 0
    } by {
      factorial_is_a_multiple(
        (last_year - first_year + 1) * size,
        divisor_of(it.date(late_copies), own.size),
      )
    }
  }
}

// In any unit, rounding takes less than one part from a quotation's share.
proof fn a_share_rounds_down(date: Span, own_count: Int, start: Int, unit: Int, exact: Int) {
  require own_count > 0, unit > 0, exact > 0, exact % divisor_of(date, own_count) == 0

  spec (rounded, real) =
    (share_held(date, own_count, start, unit), share_held(date, own_count, start, exact))
  claim exact * rounded <= unit * real <= exact * rounded + exact - 1

  spec years_held = max(min(date.to + 1, start + 25) - max(date.from, start), 0)
  spec divisor = divisor_of(date, own_count)
  multiples_stay_multiples(exact, divisor, years_held)
  scaled_quotient(unit, years_held, divisor, exact / divisor, exact)
}

proof fn scaled_quotient(unit: Int, years_held: Int, divisor: Int, times: Int, exact: Int) {
  require unit > 0, years_held >= 0, divisor > 0, times > 0, exact == times * divisor

  spec rounded = unit * years_held / divisor
  claim exact * rounded <= unit * (times * years_held) <= exact * rounded + exact - 1
}

proof fn a_vote_rounds_down(
  own: [Quotation],
  late_copies: LateCopies,
  start: Int,
  unit: Int,
  exact: Int,
) {
  require unit > 0, exact > 0, suits(exact, own, late_copies)

  spec (rounded, real) =
    (vote_held(own, late_copies, start, unit), vote_held(own, late_copies, start, exact))
  claim exact * rounded <= unit * real <= exact * rounded + (exact - 1) * own.size

  prove every it in own {
    (rough, fine) = (
      share_held(it.date(late_copies), own.size, start, unit),
      share_held(it.date(late_copies), own.size, start, exact),
    )
    exact * rough <= unit * fine <= exact * rough + (exact - 1) * 1
  } by {
    a_share_rounds_down(it.date(late_copies), own.size, start, unit, exact)
  }

  sums_round_down(
    own,
    it => share_held(it.date(late_copies), own.size, start, unit),
    it => share_held(it.date(late_copies), own.size, start, exact),
    _ => 1,
    unit,
    exact,
  )
}

proof fn sums_round_down<T: Exact>(
  items: [T],
  rounded: fn(T) -> Int,
  real: fn(T) -> Int,
  size: fn(T) -> Int,
  unit: Int,
  exact: Int,
) {
  require every it in items {
    exact * rounded(it) <= unit * real(it) <= exact * rounded(it) + (exact - 1) * size(it)
  }

  claim exact * items.sum(rounded)
    <= unit * items.sum(real)
    <= exact * items.sum(rounded) + (exact - 1) * items.sum(size)

  if items.size > 0 {
    sums_round_down(items[..items.size - 1], rounded, real, size, unit, exact)
  }
}

proof fn votes_round_down(
  kept: [Quotation],
  late_copies: LateCopies,
  start: Int,
  unit: Int,
  exact: Int,
) {
  require unit > 0, suits_all(exact, kept, late_copies)

  spec (rounded, real) =
    (votes_held(kept, late_copies, start, unit), votes_held(kept, late_copies, start, exact))
  claim exact * rounded <= unit * real <= exact * rounded + (exact - 1) * kept.size

  prove every writer in writers_in(kept) {
    own = written_by(kept, writer)
    (rough, fine) =
      (vote_held(own, late_copies, start, unit), vote_held(own, late_copies, start, exact))
    exact * rough <= unit * fine <= exact * rough + (exact - 1) * own.size
  } by {
    a_vote_rounds_down(written_by(kept, writer), late_copies, start, unit, exact)
  }

  sums_round_down(
    writers_in(kept),
    name => vote_held(written_by(kept, name), late_copies, start, unit),
    name => vote_held(written_by(kept, name), late_copies, start, exact),
    name => written_by(kept, name).size,
    unit,
    exact,
  )
  ledger.each_quotation_has_one_writer(kept, writers_in(kept))
}

// A count in any unit settles the matter, unless it's short by less than a part for each quotation.
pub proof fn a_rounded_count_bounds_the_votes(
  kept: [Quotation],
  late_copies: LateCopies,
  start: Int,
  unit: Int,
) {
  require unit > 0

  spec rounded = votes_held(kept, late_copies, start, unit)
  claim if rounded >= 2 * unit { not is_thin(kept, late_copies, start) }
  claim if rounded + kept.size < 2 * unit { is_thin(kept, late_copies, start) }

  spec exact = exact_unit(kept.size)
  factorial_suits(kept, late_copies, kept.size)
  votes_round_down(kept, late_copies, start, unit, exact)
}

// It doesn't matter which unit is used, so long as it needs no rounding.
proof fn any_exact_unit_will_do(kept: [Quotation], late_copies: LateCopies, start: Int, unit: Int) {
  require suits_all(unit, kept, late_copies)

  spec held = votes_held(kept, late_copies, start, unit)
  claim is_thin(kept, late_copies, start) == (held < 2 * unit)

  spec exact = exact_unit(kept.size)
  a_rounded_count_bounds_the_votes(kept, late_copies, start, unit)
  votes_round_down(kept, late_copies, start, exact, unit)
}

pub proof fn a_larger_unit_will_do(
  kept: [Quotation],
  late_copies: LateCopies,
  start: Int,
  size: Int,
) {
  require kept.size <= size

  claim is_thin(kept, late_copies, start)
    == (votes_held(kept, late_copies, start, exact_unit(size)) < 2 * exact_unit(size))

  factorial_suits(kept, late_copies, size)
  any_exact_unit_will_do(kept, late_copies, start, exact_unit(size))
}

pub proof fn more_quotations_have_less_each(
  date: Span,
  few: Int,
  times: Int,
  many: Int,
  start: Int,
  size: Int,
) {
  require few > 0, times > 0, many == times * few, many <= size

  spec unit = exact_unit(size)
  claim share_held(date, few, start, unit) == times * share_held(date, many, start, unit)

  spec years_held = max(min(date.to + 1, start + 25) - max(date.from, start), 0)
  factorial_is_a_multiple((last_year - first_year + 1) * size, divisor_of(date, many))
  multiples_stay_multiples(unit, divisor_of(date, many), years_held)
  spec share = share_held(date, many, start, unit)
  division_is_unique(unit * years_held, divisor_of(date, few), times * share, 0)
}

// The running totals that the census keeps, and the steps that it builds them from.

spec fn share_before(date: Span, own_count: Int, year: Int, unit: Int) -> Int {
  unit / divisor_of(date, own_count) * (min(max(year, date.from), date.to + 1) - date.from)
}

spec fn own_before(own: [Quotation], late_copies: LateCopies, year: Int, unit: Int) -> Int {
  own.sum(it => share_before(it.date(late_copies), own.size, year, unit))
}

spec fn total_before(
  writers: [List<Quotation>],
  late_copies: LateCopies,
  year: Int,
  unit: Int,
) -> Int {
  writers.sum(own => own_before(own, late_copies, year, unit))
}

spec fn share_step(date: Span, own_count: Int, year: Int, unit: Int) -> Int {
  yearly = unit / divisor_of(date, own_count)
  if year == date.from { yearly } else if year == date.to + 1 { -yearly } else { 0 }
}

spec fn own_step(
  some_own: [Quotation],
  own_count: Int,
  late_copies: LateCopies,
  year: Int,
  unit: Int,
) -> Int {
  some_own.sum(it => share_step(it.date(late_copies), own_count, year, unit))
}

spec fn step_in(writers: [List<Quotation>], late_copies: LateCopies, year: Int, unit: Int) -> Int {
  writers.sum(own => own_step(own, own.size, late_copies, year, unit))
}

proof fn steps_add_up(writers: [List<Quotation>], late_copies: LateCopies, year: Int, unit: Int) {
  claim total_before(writers, late_copies, year + 1, unit)
      - total_before(writers, late_copies, year, unit)
    == total_before(writers, late_copies, year, unit)
      - total_before(writers, late_copies, year - 1, unit)
      + step_in(writers, late_copies, year, unit)

  prove every own in writers {
    own_before(own, late_copies, year + 1, unit) + own_before(own, late_copies, year - 1, unit)
      == 2 * own_before(own, late_copies, year, unit)
        + own_step(own, own.size, late_copies, year, unit)
  }
}

proof fn a_share_is_a_difference(date: Span, own_count: Int, start: Int, unit: Int) {
  require own_count > 0, unit > 0, unit % divisor_of(date, own_count) == 0

  claim share_held(date, own_count, start, unit)
    == share_before(date, own_count, start + 25, unit) - share_before(date, own_count, start, unit)

  multiples_stay_multiples(
    unit,
    divisor_of(date, own_count),
    max(min(date.to + 1, start + 25) - max(date.from, start), 0),
  )
}

proof fn totals_tell_what_is_thin(
  kept: [Quotation],
  writers: [List<Quotation>],
  late_copies: LateCopies,
  start: Int,
  unit: Int,
) {
  require writers.size == writers_in(kept).size
  require every i, own in writers { own == written_by(kept, writers_in(kept)[i]) }
  require unit > 0, every own in writers { suits(unit, own, late_copies) }

  claim is_thin(kept, late_copies, start)
    == (total_before(writers, late_copies, start + 25, unit)
        - total_before(writers, late_copies, start, unit)
      < 2 * unit)

  prove every own in writers {
    vote_held(own, late_copies, start, unit)
      == own_before(own, late_copies, start + 25, unit) - own_before(own, late_copies, start, unit)
  } by {
    prove every it in own {
      date = it.date(late_copies)
      share_held(date, own.size, start, unit)
        == share_before(date, own.size, start + 25, unit)
          - share_before(date, own.size, start, unit)
    } by {
      a_share_is_a_difference(it.date(late_copies), own.size, start, unit)
    }
  }

  prove votes_held(kept, late_copies, start, unit)
    == writers.sum(own => vote_held(own, late_copies, start, unit))

  any_exact_unit_will_do(kept, late_copies, start, unit)
}

// However much one writer wrote, years for which nobody else has a quotation are a gap.
pub proof fn a_lone_writer_leaves_a_gap(
  kept: [Quotation],
  late_copies: LateCopies,
  writer: Str,
  start: Int,
) {
  require every it in kept {
    it.writer == writer or start + 24 < it.date(late_copies).from or it.date(late_copies).to < start
  }

  claim is_thin(kept, late_copies, start)

  spec unit = exact_unit(kept.size)
  ledger.a_name_is_listed_once(writers_in(kept), writer, unit)
  prove every name in writers_in(kept) {
    vote_held(written_by(kept, name), late_copies, start, unit)
      <= if name == writer { unit } else { 0 }
  } by {
    spec own = written_by(kept, name)
    a_writer_holds_at_most_one_vote(own, late_copies, start, unit)
  }
}

pub proof fn a_writer_holds_at_most_one_vote(
  own: [Quotation],
  late_copies: LateCopies,
  start: Int,
  unit: Int,
) {
  require unit > 0

  claim 0 <= vote_held(own, late_copies, start, unit) <= unit

  if own.size == 0 { return }
  prove every it in own {
    0 <= share_held(it.date(late_copies), own.size, start, unit) <= unit / own.size
  }

  sum_bounds(own, it => share_held(it.date(late_copies), own.size, start, unit), 0, unit / own.size)
}

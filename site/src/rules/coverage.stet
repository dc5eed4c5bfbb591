// Finds the gaps, with or without any one writer. A quick count in whole numbers settles nearly
// every case, and the census is only called for when the votes are too close to two.
import ./census {
  fewest_votes, first_start, gap_years, is_thin, share_held, start_count, thin_runs, vote_held,
  votes_held,
}
import ./gaps { Gaps }
import ./ledger { all_but, counted, split_by_writer, writers_in, written_by }
import ./quotation { LateCopies, Quotation }
import ./votes { Method }
import ./years { Span }

part proofs/coverage

// Every number up to 25 divides this, so most counts of exactly two votes have no rounding in them.
const unit = 2_677_114_440_000

// `estimates[i]` is the votes of the 25 years from `first_start + i`, rounded down.
pub type Coverage {
  pub readonly kept: List<Quotation>,
  pub readonly late_copies: LateCopies,
  pub readonly gaps: Gaps,
  estimates: List<Int>,
}
  claim @gaps.are_those_of(@kept, @late_copies)
  claim @estimates.size == start_count
  claim every i, held in @estimates {
    held == votes_held(@kept, @late_copies, first_start + i, unit)
  }

pub spec fn Coverage.is_for(self, quotations: [Quotation], method: Method) -> Bool {
  @kept == counted(quotations, method.late_copies) and @late_copies == method.late_copies
}

pub fn Coverage.new(quotations: [Quotation], late_copies: LateCopies) -> Coverage {
  claim result.kept == counted(quotations, late_copies) and result.late_copies == late_copies

  kept = quotations.filter(it => it.is_counted(late_copies))
  writers = split_by_writer(kept)
  var estimates = List.filled(start_count, 0)
  for own in writers { add_vote(edit estimates, own, late_copies) }

  Coverage { kept, late_copies, gaps: settled(estimates, kept, late_copies), estimates }
}

fn add_vote(edit estimates: List<Int>, own: [Quotation], late_copies: LateCopies) {
  proved require estimates.size == start_count
  claim estimates.size == start_count
  claim every i, held in estimates {
    held == (old estimates)[i] + vote_held(own, late_copies, first_start + i, unit)
  }

  for at, quotation in own {
    invariant every i, held in estimates {
      held
        == (old estimates)[i]
          + own[..at].sum(it => share_held(it.date(late_copies), own.size, first_start + i, unit))
    }

    add_share(edit estimates, quotation.date(late_copies), own.size)
  }
}

fn add_share(edit estimates: List<Int>, date: Span, own_count: Int) {
  proved require estimates.size == start_count, own_count > 0
  claim estimates.size == start_count
  claim every i, held in estimates {
    held == (old estimates)[i] + share_held(date, own_count, first_start + i, unit)
  }

  for start in date.from - gap_years + 1..date.to + 1 {
    estimates[start - first_start] += share(date, own_count, start)
  }
}

fn settled(estimates: [Int], kept: [Quotation], late_copies: LateCopies) -> Gaps {
  proved require estimates.size == start_count
  proved require every i, held in estimates {
    held == votes_held(kept, late_copies, first_start + i, unit)
  }

  claim result.are_those_of(kept, late_copies)

  var thin = List<Bool>()
  for i, held in estimates {
    proof census.a_rounded_count_bounds_the_votes(kept, late_copies, first_start + i, unit)
    thin.push(is_too_few(held, kept.size) else return Gaps { thin: thin_runs(kept, late_copies) })
  }

  Gaps { thin }
}

// `own` is all that's kept of this writer's.
pub fn Coverage.gaps_without(self, writer: Str, own: [Quotation]) -> Gaps {
  spec is_own = own == written_by(@kept, writer)
  claim if is_own { result.are_those_of(all_but(@kept, writer), @late_copies) }

  var thin = List<Bool>()
  for i in 0..start_count {
    verdict = @is_thin_without(writer, own, i)
      else return Gaps { thin: thin_runs(@kept.filter(it => it.writer != writer), @late_copies) }

    thin.push(verdict)
  }

  Gaps { thin }
}

fn Coverage.is_thin_without(self, writer: Str, own: [Quotation], i: Int) -> Bool? {
  proved require 0 <= i < start_count
  claim if own == written_by(@kept, writer) and result is some(verdict) {
    verdict == is_thin(all_but(@kept, writer), @late_copies, first_start + i)
  }

  start = first_start + i
  proof leaving_out_only_takes_votes_away(@kept, writer, @late_copies, start)
  proof a_writers_votes_come_away(@kept, writer, @late_copies, start, unit)
  proof census.a_writer_holds_at_most_one_vote(own, @late_copies, start, unit)
  proof census.a_rounded_count_bounds_the_votes(all_but(@kept, writer), @late_copies, start, unit)
  if @gaps.thin[i] { return true }

  // Most years can spare a whole vote, which is the most that one writer can take away.
  if @estimates[i] - unit >= fewest_votes * unit or is_silent(own, @late_copies, start) {
    return false
  }

  is_too_few(@estimates[i] - vote(own, @late_copies, start), @kept.size)
}

// This is none if what was lost in rounding, at most a part for each quotation, could decide it.
fn is_too_few(held: Int, quotation_count: Int) -> Bool? {
  if held >= fewest_votes * unit { return false }
  if held + quotation_count < fewest_votes * unit { true } else { none }
}

fn is_silent(own: [Quotation], late_copies: LateCopies, start: Int) -> Bool {
  own.all(it => it.date(late_copies).to < start or start + gap_years <= it.date(late_copies).from)
}

fn vote(own: [Quotation], late_copies: LateCopies, start: Int) -> Int {
  claim result == vote_held(own, late_copies, start, unit)

  var held = 0
  for at, quotation in own {
    invariant held == own[..at].sum(it => share_held(it.date(late_copies), own.size, start, unit))

    held += share(quotation.date(late_copies), own.size, start)
  }

  held
}

fn share(date: Span, own_count: Int, start: Int) -> Int {
  proved require own_count > 0
  claim result == share_held(date, own_count, start, unit)

  years_held = min(date.to + 1, start + gap_years) - max(date.from, start)
  if years_held > 0 { unit * years_held / (date.length() * own_count) } else { 0 }
}

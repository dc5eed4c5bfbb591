// Where the evidence is too thin to say anything.
import ./census { first_start, gap_years, is_thin, start_count }
import ./quotation { LateCopies, Quotation }
import ./years { Span, first_year, last_year }

// The rule, in terms of the quotations that are counted: some 25 years around this one hold fewer
// than two writers' votes.
pub spec fn is_in_gap(kept: [Quotation], late_copies: LateCopies, year: Int) -> Bool {
  any start in year - 24..=year { is_thin(kept, late_copies, start) }
}

// Item i says whether the 25 years from `first_start + i` are a gap.
pub data Gaps { thin: List<Bool> } where thin.size == start_count

pub spec fn Gaps.are_those_of(self, kept: [Quotation], late_copies: LateCopies) -> Bool {
  every i, thin in @thin { thin == is_thin(kept, late_copies, first_start + i) }
}

spec fn Gaps.start_in(self, year: Int) -> Bool {
  not (first_start <= year <= last_year) or @thin[year - first_start]
}

pub spec fn Gaps.has(self, year: Int) -> Bool {
  any start in year - 24..=year { @start_in(start) }
}

pub spec fn Gaps.lie_between(self, stretches: [Span]) -> Bool {
  are_apart(stretches) and every year in first_year..=last_year {
    @has(year) == (every span in stretches { not span.has(year) })
  }
}

// In order, with at least a year between each and the next.
spec fn are_apart(spans: [Span]) -> Bool {
  every later in 0..spans.size {
    every earlier in 0..later { spans[earlier].to + 1 < spans[later].from }
  }
}

// The stretches between the gaps, in order.
pub fn Gaps.attested_spans(self) -> List<Span> {
  claim @lie_between(result)

  var spans = List<Span>()
  var gap_end = first_year - 1
  for year in first_start..last_year + 1 {
    invariant gap_end == first_year - 1 or (gap_end - 24 < year and @start_in(gap_end - 24))
    invariant every start in first_year - 25..year { not @start_in(start) or start + 24 <= gap_end }

    invariant are_apart(spans) and every span in spans { span.to < year }

    // A year is settled once it's passed, since any gap that it's in has begun by then.
    invariant every past in first_year..year {
      @has(past) == (every span in spans { not span.has(past) })
    }

    if @thin[year - first_start] { gap_end = year + gap_years - 1 }
    if year <= gap_end { continue }
    if edit spans.last() is some(span) and span.to == year - 1 {
      span.to = year
    } else {
      spans.push(Span { from: year, to: year })
    }
  }

  spans
}

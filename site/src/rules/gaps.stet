// Where the evidence is too thin to say anything.
import ./ledger { Ledger }
import ./votes { whole }
import ./years { Span, first_year, last_year }

// A gap is any run of this many years that holds fewer than this many writers' votes.
pub const gap_years = 25
pub const fewest_votes = 2

pub spec fn is_thin(ledger: Ledger, start: Int) -> Bool {
  ledger.before(start + 25).writers - ledger.before(start).writers < 2 * whole
}

pub spec fn is_in_gap(ledger: Ledger, year: Int) -> Bool {
  any start in year - 24..=year { is_thin(ledger, start) }
}

fn starts_gap(ledger: Ledger, year: Int) -> Bool {
  claim result == is_thin(ledger, year)

  ledger.between(year, year + gap_years - 1).writers < fewest_votes * whole
}

// The stretches between the gaps, in order.
pub fn attested_spans(ledger: Ledger) -> List<Span> {
  claim every year in first_year..=last_year {
    is_in_gap(ledger, year) == (every span in result { not span.has(year) })
  }

  var spans = List<Span>()
  var gap_end = first_year - 1
  for year in first_year - gap_years..last_year + 1 {
    invariant gap_end == first_year - 1 or (gap_end - 24 < year and is_thin(ledger, gap_end - 24))
    invariant every start in first_year - 25..year {
      not is_thin(ledger, start) or start + 24 <= gap_end
    }

    invariant every span in spans { span.to < year }

    // A year is settled once it's passed, since any gap that it's in has begun by then.
    invariant every past in first_year..year {
      is_in_gap(ledger, past) == (every span in spans { not span.has(past) })
    }

    if starts_gap(ledger, year) { gap_end = year + gap_years - 1 }
    if year <= gap_end { continue }
    if edit spans.last() is some(span) and span.to == year - 1 {
      span.to = year
    } else {
      spans.push(Span { from: year, to: year })
    }
  }

  spans
}

// Where the evidence is too thin to say anything.
import ./ledger { Ledger }
import ./votes { whole }
import ./years { Span, first_year, last_year }

// A gap is any run of this many years that holds fewer than this many writers' votes.
pub const gap_years = 25
pub const fewest_votes = 2

fn starts_gap(ledger: Ledger, year: Int) -> Bool {
  ledger.between(year, year + gap_years - 1).writers < fewest_votes * whole
}

// The stretches between the gaps, in order.
pub fn attested_spans(ledger: Ledger) -> List<Span> {
  var spans = List<Span>()
  var gap_end = first_year - 1
  for year in first_year - gap_years..=last_year {
    if starts_gap(ledger, year) { gap_end = year + gap_years - 1 }
    if year <= gap_end { continue }
    if edit spans.last() is some(span) and span.to == year - 1 {
      span.to = year
    } else {
      spans.push(Span { from: year, to: year })
    }
  }

  spans
}

// Measures a set of quotations, for the whole country and for each region.
import ./crossing { Bounds, Crossing, Rise, plausible_years, turning_point }
import ./coverage { Coverage }
import ./curve { Curve, Smoothing }
import ./gaps { Gaps, is_in_gap }
import ./lead { Lead, Turn }
import ./ledger { Ledger, counted }
import ./quotation { Quotation }
import ./votes { Method }
import ./years

part proofs/analysis

pub data Series { ledger: Ledger, curve: Curve, turning: Crossing }

pub fn Series.new(quotations: [Quotation], method: Method, smoothing: Smoothing) -> Series {
  spec kept = counted(quotations, method.late_copies)
  claim result.ledger.is_count_of(kept, method)
  claim if result.turning is :dated(year) {
    not is_in_gap(kept, method.late_copies, year)
      and not is_in_gap(kept, method.late_copies, year - 1)
  }

  Series.from_counts(
    Ledger(quotations, method),
    Coverage(quotations, method.late_copies).gaps,
    smoothing,
  )
}

pub fn Series.from_counts(take ledger: Ledger, gaps: Gaps, smoothing: Smoothing) -> Series {
  claim identical(result.ledger, old ledger)
  claim if result.turning is :dated(year) { not gaps.has(year) and not gaps.has(year - 1) }

  curve = Curve(ledger, gaps, smoothing)
  turning = turning_point(curve.points)
  Series { ledger, curve, turning }
}

// The years in which it may have turned, allowing for the band.
pub fn Series.plausible_years(self) -> Bounds {
  bounds = @turning.bounds()
  plausible_years(@curve.points, bounds.high else bounds.low else return Bounds {})
}

pub data Region { key name: Text, series: Series }

pub data Findings { turning: Crossing, rise: Rise, lead: Lead }

pub fn Findings.new(country: Series, turns: [Turn]) -> Findings {
  Findings { turning: country.turning, rise: Rise(country.curve.points), lead: lead.lead(turns) }
}

pub data Analysis { method: Method, smoothing: Smoothing, country: Series, regions: List<Region> }

pub fn Analysis.new(quotations: [Quotation], method: Method, smoothing: Smoothing) -> Analysis {
  regions = quotations
    .group_by(it => it.region)
    .map((name, local) => Region { name, series: Series(local, method, smoothing) })

  Analysis {
    method,
    smoothing,
    country: Series(quotations, method, smoothing),
    regions: regions.sorted_by(it => it.name[..]),
  }
}

pub fn Analysis.findings(self) -> Findings {
  Findings(@country, @regions.map(it => Turn { region: it.name, turning: it.series.turning }))
}

// Whether a region is still ahead of all the others when their bands are allowed for.
pub fn Analysis.is_band_ahead(self, name: Str) -> Bool {
  leader = @regions.first_where(it => it.name == name) else return false
  latest = leader.series.plausible_years().high else return false
  rivals = @regions.filter(it => it.name != name and it.series.turning != :no_evidence)
  rivals.all(it => it.series.plausible_years().low is some(earliest) and latest < earliest)
}

// Measures a set of quotations, for the whole country and for each region.
import ./band { plausible_years }
import ./coverage { Coverage }
import ./curve { Curve, Smoothing, has_year }
import ./gaps { Gaps, is_in_gap }
import ./lead { Lead, Turn }
import ./ledger { Ledger, counted }
import ./quotation { Quotation }
import ./repeats { have_same_votes, is_repeated }
import ./rise { Rise }
import ./turning { Turning, turning_point }
import ./votes { Method }
import ./years { Bounds, first_year, last_year }

part proofs/agreement
part proofs/analysis

pub data Series { ledger: Ledger, gaps: Gaps, curve: Curve, turning: Turning }

pub fn Series.new(quotations: [Quotation], method: Method, smoothing: Smoothing) -> Series {
  spec kept = counted(quotations, method.late_copies)
  claim result.is_series_of(quotations, method, smoothing)
  claim every year in first_year..=last_year {
    has_year(result.curve.points, year) == not is_in_gap(kept, method.late_copies, year)
  }

  claim result.turning.crossing.is_crossing_of(result.curve.points, 50)
  claim if result.turning.crossing is :dated(year) {
    not is_in_gap(kept, method.late_copies, year)
      and not is_in_gap(kept, method.late_copies, year - 1)
  }

  tallies = Ledger(quotations, method)
  proof ledger.a_count_reads_right(tallies, kept, method)
  Series.from_counts(tallies, Coverage(quotations, method.late_copies).gaps, smoothing)
}

pub fn Series.from_counts(take ledger: Ledger, take gaps: Gaps, smoothing: Smoothing) -> Series {
  claim identical(result.ledger, old ledger) and identical(result.gaps, old gaps)
  claim result.follows_its_counts(smoothing)
  claim every year in first_year..=last_year {
    has_year(result.curve.points, year) == not result.gaps.has(year)
  }

  claim result.turning.crossing.is_crossing_of(result.curve.points, 50)
  claim if result.turning.crossing is :dated(year) {
    not result.gaps.has(year) and not result.gaps.has(year - 1)
  }

  curve = Curve(ledger, gaps, smoothing)
  turning = turning_point(curve.points)
  Series { ledger, gaps, curve, turning }
}

// The years in which it may have turned, allowing for the band.
pub fn Series.plausible_years(self) -> Bounds {
  bounds = @turning.crossing.bounds()
  plausible_years(@curve.points, bounds.high else bounds.low else return Bounds {})
}

pub data Region { key name: Text, series: Series }

pub data Findings { turning: Turning, rise: Rise, lead: Lead }

pub fn Findings.new(country: Series, turns: [Turn]) -> Findings {
  claim result.are_read_from(country, turns)

  Findings { turning: country.turning, rise: Rise(country.curve.points), lead: lead.lead(turns) }
}

pub data Analysis { method: Method, smoothing: Smoothing, country: Series, regions: List<Region> }

pub fn Analysis.new(quotations: [Quotation], method: Method, smoothing: Smoothing) -> Analysis {
  claim result.is_analysis_of(quotations, method, smoothing)

  var regions = List<Region>()
  names = region_names(quotations)
  for at, name in names {
    invariant regions.size == at and every i, region in regions { region.name == names[i] }

    regions.push(Region {
      name,
      series: Series(quotations.filter(it => it.region == name), method, smoothing),
    })
  }

  Analysis { method, smoothing, country: Series(quotations, method, smoothing), regions }
}

fn region_names(quotations: [Quotation]) -> List<Text> {
  claim are_regions_of(result, quotations)

  Set.of(quotations.filter_map(it => it.region)).keys().sorted()
}

pub fn Analysis.findings(self) -> Findings {
  claim result.are_read_from(@country, @turns())

  Findings(@country, @regions.map(it => Turn { region: it.name, turning: it.series.turning }))
}

// A region can have one when the country doesn't, since there its writers' votes go undivided.
pub fn Analysis.has_a_curve(self) -> Bool {
  claim result
    == (@country.curve.points.size > 0
      or any region in @regions { region.series.curve.points.size > 0 })

  not @country.curve.points.is_empty() or @regions.any(it => not it.series.curve.points.is_empty())
}

// Whether a region is still ahead of all the others when their bands are allowed for.
pub fn Analysis.is_band_ahead(self, name: Str) -> Bool {
  leader = @regions.first_where(it => it.name == name) else return false
  latest = leader.series.plausible_years().high else return false
  rivals = @regions.filter(it => it.name != name and it.series.turning.crossing != :no_evidence)
  rivals.all(it => it.series.plausible_years().low is some(earliest) and latest < earliest)
}

// What an analysis means, for claims to refer to.

pub spec fn from_region(quotations: [Quotation], name: Str) -> [Quotation] {
  quotations.filter(it => it.region == name)
}

pub spec fn Series.follows_its_counts(self, smoothing: Smoothing) -> Bool {
  @curve.is_drawn_from(@ledger, @gaps, smoothing)
    and turning_point(@curve.points) returns _
    and @turning == turning_point(@curve.points)
}

// `kept` has only quotations that are counted.
pub spec fn Series.measures(self, kept: [Quotation], method: Method, smoothing: Smoothing) -> Bool {
  opaque

  @ledger.reads_as(kept, method)
    and @gaps.are_those_of(kept, method.late_copies)
    and @follows_its_counts(smoothing)
}

pub spec fn Series.is_series_of(
  self,
  quotations: [Quotation],
  method: Method,
  smoothing: Smoothing,
) -> Bool {
  opaque

  kept = counted(quotations, method.late_copies)
  @ledger.is_count_of(kept, method) and @measures(kept, method, smoothing)
}

// Each region once, in alphabetical order.
pub spec fn are_regions_of(names: [Text], quotations: [Quotation]) -> Bool {
  names.strictly_sorted((a, b) => a < b)
    and (every it in quotations {
      if it.region is some(name) { names.has(name) }
    })
    and (every name in names {
      any it in quotations { it.region == name }
    })
}

pub spec fn Analysis.is_analysis_of(
  self,
  quotations: [Quotation],
  method: Method,
  smoothing: Smoothing,
) -> Bool {
  @method == method
    and @smoothing == smoothing
    and @country.is_series_of(quotations, method, smoothing)
    and are_regions_of(@regions.map(it => it.name), quotations)
    and every region in @regions {
      region.series.is_series_of(from_region(quotations, region.name), method, smoothing)
    }
}

pub spec fn Analysis.turns(self) -> [Turn] {
  @regions.map(it => Turn { region: it.name, turning: it.series.turning })
}

pub spec fn Findings.are_read_from(self, country: Series, turns: [Turn]) -> Bool {
  @turning == country.turning
    and Rise(country.curve.points) returns _
    and @rise == Rise(country.curve.points)
    and lead.lead(turns) returns _
    and @lead == lead.lead(turns)
}

pub spec fn is_turning_of(
  turning: Turning,
  kept: [Quotation],
  method: Method,
  smoothing: Smoothing,
) -> Bool {
  any series: Series {
    series.measures(kept, method, smoothing) and series.turning == turning
  }
}

// There's a turn for each region that has quotations, and maybe for some that have none.
pub spec fn are_turns_of(
  turns: [Turn],
  kept: [Quotation],
  method: Method,
  smoothing: Smoothing,
) -> Bool {
  turns.strictly_sorted((a, b) => a.region < b.region)
    and (every it in kept {
      it.region is none or any turn in turns { turn.region == it.region }
    })
    and (every turn in turns {
      is_turning_of(turn.turning, from_region(kept, turn.region), method, smoothing)
    })
}

// These are the findings that measuring just those quotations gives.
pub spec fn Findings.are_those_of(
  self,
  kept: [Quotation],
  method: Method,
  smoothing: Smoothing,
) -> Bool {
  any country: Series {
    any turns: List<Turn> {
      country.measures(kept, method, smoothing)
        and are_turns_of(turns, kept, method, smoothing)
        and @are_read_from(country, turns)
    }
  }
}

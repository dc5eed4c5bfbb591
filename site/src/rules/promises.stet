// What the page promises about all that it measures. This module has only claims.
import ./analysis { Analysis, Findings, Region, Series }
import ./curve { Smoothing, taper_rises }
import ./full_rise { deciding }
import ./gaps { is_in_gap }
import ./ledger { Ledger, all_but, counted, writers_in }
import ./levels { Percent, ever_rises }
import ./quotation { Quotation }
import ./repeats { is_repeated }
import ./rise { Rise }
import ./split { is_best_split }
import ./trials { Trial, leave_each_out }
import ./votes { Method }
import ./years { Span }
import ./lead

part proofs/promises

// With writers weighted equally, a writer's quotations can be there any number of times, anywhere.
pub proof fn duplicating_a_writer_changes_nothing(
  sheet: [Quotation],
  original: [Quotation],
  writer: Str,
  times: Int,
  method: Method,
  smoothing: Smoothing,
) {
  require is_repeated(sheet, original, writer, times), method.weighting == :by_writer

  claim Analysis(sheet, method, smoothing) == Analysis(original, method, smoothing)

  repeating_keeps_the_analysis(
    Analysis(sheet, method, smoothing),
    Analysis(original, method, smoothing),
    sheet,
    original,
    writer,
    times,
    method,
    smoothing,
  )
}

pub proof fn the_order_of_rows_changes_nothing(
  sheet: [Quotation],
  original: [Quotation],
  method: Method,
  smoothing: Smoothing,
) {
  require is_permutation(sheet, original)

  claim Analysis(sheet, method, smoothing) == Analysis(original, method, smoothing)

  repeating_keeps_the_analysis(
    Analysis(sheet, method, smoothing),
    Analysis(original, method, smoothing),
    sheet,
    original,
    "",
    1,
    method,
    smoothing,
  )
}

// While late copies are set aside, it doesn't matter how many there are, where they are in the
// sheet, or what they say. A region that has nothing else is listed, but has no curve.
pub proof fn late_copies_change_nothing(
  sheet: [Quotation],
  original: [Quotation],
  method: Method,
  smoothing: Smoothing,
  after: Analysis,
  before: Analysis,
) {
  require method.late_copies == :set_aside
  require is_permutation(
    sheet.filter(it => not it.is_late_copy()),
    original.filter(it => not it.is_late_copy()),
  )
  require after == Analysis(sheet, method, smoothing),
    before == Analysis(original, method, smoothing)

  claim after.country == before.country and after.findings() == before.findings()
  claim every region in after.regions {
    before.regions.has(region) or region.series.curve.points.size == 0
  }

  uncounted_rows_change_nothing(after, before, sheet, original, method, smoothing)
}

// Nor does any of those three change who's tried, or what's found without them.
pub proof fn the_same_evidence_gives_the_same_trials(
  sheet: [Quotation],
  original: [Quotation],
  writer: Str,
  times: Int,
  method: Method,
  smoothing: Smoothing,
  after: List<Trial>,
  before: List<Trial>,
) {
  spec (kept, kept_before) =
    (counted(sheet, method.late_copies), counted(original, method.late_copies))

  require is_repeated(sheet, original, writer, times)
    or is_repeated(kept, kept_before, writer, times)
  require times == 1 or method.weighting == :by_writer
  require after == leave_each_out(sheet, Analysis(sheet, method, smoothing))
  require before == leave_each_out(original, Analysis(original, method, smoothing))

  claim are_among(after, before) and are_among(before, after)

  if is_repeated(sheet, original, writer, times) {
    repeats.a_part_is_repeated_too(
      sheet,
      original,
      writer,
      times,
      it => it.is_counted(method.late_copies),
    )
  }

  // Both sets of trials are judged against the same findings.
  spec (measured, measured_before) =
    (Analysis(sheet, method, smoothing), Analysis(original, method, smoothing))
  analysis.an_analysis_has_the_findings(measured, measured.findings(), sheet, method, smoothing)

  // And likewise for the original.
  analysis.an_analysis_has_the_findings(
    measured_before,
    measured_before.findings(),
    original,
    method,
    smoothing,
  )
  analysis.findings_agree(
    measured.findings(),
    measured_before.findings(),
    kept,
    kept_before,
    writer,
    times,
    method,
    smoothing,
  )
  trials_agree(
    after,
    before,
    measured.findings(),
    kept,
    kept_before,
    writer,
    times,
    method,
    smoothing,
  )
}

spec fn are_among(some_trials: [Trial], others: [Trial]) -> Bool {
  every trial in some_trials {
    any other in others {
      other.writer == trial.writer
        and other.findings == trial.findings
        and other.upsets == trial.upsets
    }
  }
}

// A trial's findings are what the page would say if that writer's rows were deleted.
pub proof fn a_trial_is_a_recount(
  quotations: [Quotation],
  others: [Quotation],
  method: Method,
  smoothing: Smoothing,
  trial: Trial,
  recount: Findings,
) {
  require leave_each_out(quotations, Analysis(quotations, method, smoothing)).has(trial)
  require others == quotations.filter(it => it.writer != trial.writer)
  require recount == Analysis(others, method, smoothing).findings()

  claim trial.findings == recount

  spec kept = counted(others, method.late_copies)
  counting_and_leaving_out_commute(quotations, trial.writer, method.late_copies)
  analysis.an_analysis_has_the_findings(
    Analysis(others, method, smoothing),
    recount,
    others,
    method,
    smoothing,
  )
  analysis.findings_agree(trial.findings, recount, kept, kept, "", 1, method, smoothing)
}

// So whatever is claimed of a series holds for the country, and for each region by itself.
pub proof fn each_region_is_measured_alone(
  quotations: [Quotation],
  local: [Quotation],
  method: Method,
  smoothing: Smoothing,
  whole: Analysis,
  region: Region,
) {
  require whole == Analysis(quotations, method, smoothing), whole.regions.has(region)
  require local == quotations.filter(it => it.region == region.name)

  claim whole.country == Series(quotations, method, smoothing)
  claim region.series == Series(local, method, smoothing)

  if Series(quotations, method, smoothing) returns series {
    analysis.whole_series_agree(
      whole.country,
      series,
      quotations,
      quotations,
      "",
      1,
      method,
      smoothing,
    )
  }

  if Series(local, method, smoothing) returns series {
    analysis.whole_series_agree(region.series, series, local, local, "", 1, method, smoothing)
  }
}

// Unplaced quotations make no region of their own, and change no other, so they can't move the
// lead.
pub proof fn unplaced_quotations_change_no_region(
  sheet: [Quotation],
  placed: [Quotation],
  method: Method,
  smoothing: Smoothing,
  after: Analysis,
  before: Analysis,
) {
  require placed == sheet.filter(it => it.region is not none)
  require after == Analysis(sheet, method, smoothing), before == Analysis(placed, method, smoothing)

  claim after.regions == before.regions and after.findings().lead == before.findings().lead

  same_members_sorted(
    after.regions.map(it => it.name),
    before.regions.map(it => it.name),
    (x, y) => x < y,
  )
  prove every i, region in after.regions { region == before.regions[i] } by {
    spec local = analysis.from_region(sheet, region.name)
    a_region_has_only_placed_rows(sheet, region.name)
    analysis.whole_series_agree(
      region.series,
      before.regions[i].series,
      local,
      local,
      "",
      1,
      method,
      smoothing,
    )
  }
}

// The harm of far evidence. Whatever else is in the sheet, a full rise has the turning point and
// both ends of the duration, and no overtaking is denied of a curve that rises to half.
pub proof fn a_rise_is_never_denied(
  quotations: [Quotation],
  method: Method,
  smoothing: Smoothing,
  whole: Analysis,
  findings: Findings,
) {
  require whole == Analysis(quotations, method, smoothing), findings == whole.findings()

  spec points = whole.country.curve.points
  claim curve.are_never_negative(points)
  claim findings.turning.crossing.is_in_any_full_rise(points)
    and findings.rise.start.is_in_any_full_rise(points)
    and findings.rise.end.is_in_any_full_rise(points)
  claim (findings.turning.crossing is :dated(_) | :in_gap(_, _) or findings.turning.is_mixed)
    == ever_rises(points, 50)

  spec (country, kept) = (whole.country, counted(quotations, method.late_copies))
  prove country.follows_its_counts(smoothing) and country.ledger.reads_as(kept, method)
  ledger.no_year_is_negative(country.ledger, kept, method)
  curve.no_point_is_negative(country.curve, country.ledger, country.gaps, smoothing)
}

// Neither the turning point nor an end of the duration is ever dated in a gap, or just after one.
pub proof fn nothing_is_dated_in_a_gap(
  quotations: [Quotation],
  method: Method,
  smoothing: Smoothing,
  findings: Findings,
  year: Int,
) {
  require findings == Analysis(quotations, method, smoothing).findings()
  require findings.turning.crossing == :dated(year)
    or findings.rise.start == :dated(year)
    or findings.rise.end == :dated(year)

  spec kept = counted(quotations, method.late_copies)
  claim not is_in_gap(kept, method.late_copies, year)
    and not is_in_gap(kept, method.late_copies, year - 1)

  spec country = Analysis(quotations, method, smoothing).country
  prove curve.has_year(country.curve.points, year)
    and curve.has_year(country.curve.points, year - 1)

  // The curve has both years, so neither is in a gap.
  a_point_is_in_no_gap(country, kept, method, smoothing, year)
  a_point_is_in_no_gap(country, kept, method, smoothing, year - 1)
}

// Nor does what's inside a gap ever make the rise that's dated. With none of the gaps' years taken
// in, the share rises to its level in that very year.
pub proof fn no_date_comes_from_a_gap(
  quotations: [Quotation],
  method: Method,
  smoothing: Smoothing,
  series: Series,
  level: Percent,
  year: Int,
) {
  require series == Series(quotations, method, smoothing)
  require (level == 50 and series.turning.crossing == :dated(year))
    or (level == 20 and Rise(series.curve.points).start == :dated(year))
    or (level == 80 and Rise(series.curve.points).end == :dated(year))

  claim any stretch in series.curve.stretches {
    taper_rises(series.ledger, stretch, 0, smoothing.reach, level, year)
  }

  curve.a_rise_is_the_stretchs_own(series.curve, series.ledger, series.gaps, smoothing, level, year)
}

// And taking in none of the gaps' years means none, even in a crowd. Whatever is outside the
// stretch, the share rises in the same years.
pub proof fn a_stretch_alone_ignores_the_gaps(
  a: Ledger,
  b: Ledger,
  stretch: Span,
  smoothing: Smoothing,
  level: Percent,
  year: Int,
) {
  require a.tallies_like(b, stretch)

  claim taper_rises(a, stretch, 0, smoothing.reach, level, year)
    == taper_rises(b, stretch, 0, smoothing.reach, level, year)

  curve.like_stretches_taper_alike(a, b, stretch, smoothing.reach)
}

// The harm of a wrong leader: take any year in which its curve may have passed half, and any in
// which another region's may have. The leader's is earlier, by at least the stated years.
pub proof fn the_leader_turned_first(
  quotations: [Quotation],
  method: Method,
  smoothing: Smoothing,
  whole: Analysis,
  leader: Region,
  other: Region,
  years: Int,
  first: Int,
  second: Int,
) {
  require whole == Analysis(quotations, method, smoothing),
    whole.findings().lead == :led(leader.name, years)
  require whole.regions.has(leader), whole.regions.has(other), other.name != leader.name
  require other.series.curve.points.size > 0
  require may_have_turned(leader, first), may_have_turned(other, second)

  claim years > 0 and first + years <= second

  a_region_allows(leader, analysis.from_region(quotations, leader.name), method, smoothing, first)
  a_region_allows(other, analysis.from_region(quotations, other.name), method, smoothing, second)
  prove every turn in whole.turns() {
    turn.region != leader.name or turn.turning == leader.series.turning
  }

  prove whole.turns().has(lead.Turn { region: other.name, turning: other.series.turning })
  prove lead.is_ahead(leader.series.turning.crossing, other.series.turning.crossing, years)
}

spec fn may_have_turned(region: Region, year: Int) -> Bool {
  points = deciding(region.series.curve.points)
  is_best_split(points, 50, points.count(it => it.year < year))
}

part of promises

proof fn repeating_keeps_the_analysis(
  a: Analysis,
  b: Analysis,
  sheet: [Quotation],
  original: [Quotation],
  writer: Str,
  times: Int,
  method: Method,
  smoothing: Smoothing,
) {
  require a.is_analysis_of(sheet, method, smoothing), b.is_analysis_of(original, method, smoothing)
  require analysis.is_harmless(sheet, original, writer, times, method)

  claim a == b

  // The counted rows are repeated in the same way.
  repeats.a_part_is_repeated_too(
    sheet,
    original,
    writer,
    times,
    it => it.is_counted(method.late_copies),
  )
  repeats.repeating_keeps_the_rows(sheet, original, writer, times)
  analysis.analyses_agree(a, b, sheet, original, writer, times, method, smoothing)
  analysis.the_same_rows_have_the_same_regions(a, b, sheet, original, method, smoothing)
}

proof fn uncounted_rows_change_nothing(
  a: Analysis,
  b: Analysis,
  sheet: [Quotation],
  original: [Quotation],
  method: Method,
  smoothing: Smoothing,
) {
  spec (kept_a, kept_b) =
    (counted(sheet, method.late_copies), counted(original, method.late_copies))

  require a.is_analysis_of(sheet, method, smoothing), b.is_analysis_of(original, method, smoothing)
  require is_permutation(kept_a, kept_b)

  claim a.country == b.country
  claim every region in a.regions {
    b.regions.has(region) or region.series.curve.points.size == 0
  }

  claim if a.findings() returns first {
    if b.findings() returns second { first == second }
  }

  analysis.analyses_agree(a, b, sheet, original, "", 1, method, smoothing)
  if a.findings() returns first {
    if b.findings() returns second {
      analysis.an_analysis_has_the_findings(a, first, sheet, method, smoothing)

      // And likewise for the original.
      analysis.an_analysis_has_the_findings(b, second, original, method, smoothing)
      analysis.findings_agree(first, second, kept_a, kept_b, "", 1, method, smoothing)
    }
  }
}

proof fn counting_and_leaving_out_commute(
  quotations: [Quotation],
  writer: Str,
  late_copies: quotation.LateCopies,
) {
  claim counted(all_but(quotations, writer), late_copies)
    == all_but(counted(quotations, late_copies), writer)
}

proof fn trials_agree(
  a: [Trial],
  b: [Trial],
  usual: Findings,
  sheet: [Quotation],
  original: [Quotation],
  writer: Str,
  times: Int,
  method: Method,
  smoothing: Smoothing,
) {
  require analysis.is_harmless(sheet, original, writer, times, method)
  require a.map(it => it.writer) == writers_in(sheet),
    b.map(it => it.writer) == writers_in(original)
  require every trial in a { trial.is_trial_of(sheet, usual, method, smoothing) }
  require every trial in b { trial.is_trial_of(original, usual, method, smoothing) }

  claim are_among(a, b) and are_among(b, a)

  // The same writers are tried in both.
  repeats.repeating_keeps_the_rows(sheet, original, writer, times)
  prove every trial in a {
    writers_in(sheet).has(trial.writer)
      and writers_in(original).has(trial.writer)
      and any other in b { other.writer == trial.writer }
  }

  prove every trial in b {
    writers_in(original).has(trial.writer)
      and writers_in(sheet).has(trial.writer)
      and any other in a { other.writer == trial.writer }
  }

  prove every trial in a {
    every other in b {
      trial.writer != other.writer
        or (trial.findings == other.findings and trial.upsets == other.upsets)
    }
  } by {
    if trial.writer == other.writer {
      repeats.a_part_is_repeated_too(
        sheet,
        original,
        writer,
        times,
        it => it.writer != trial.writer,
      )
      analysis.findings_agree(
        trial.findings,
        other.findings,
        all_but(sheet, trial.writer),
        all_but(original, trial.writer),
        writer,
        times,
        method,
        smoothing,
      )
    }
  }
}

proof fn a_point_is_in_no_gap(
  series: Series,
  kept: [Quotation],
  method: Method,
  smoothing: Smoothing,
  year: Int,
) {
  require series.measures(kept, method, smoothing), curve.has_year(series.curve.points, year)

  claim not is_in_gap(kept, method.late_copies, year)

  prove not series.gaps.has(year)
}

proof fn a_region_allows(
  region: Region,
  local: [Quotation],
  method: Method,
  smoothing: Smoothing,
  year: Int,
) {
  require region.series.is_series_of(local, method, smoothing), may_have_turned(region, year)

  claim region.series.turning.crossing.allows(year)
  claim (region.series.turning.crossing == :no_evidence) == (region.series.curve.points.size == 0)

  prove region.series.follows_its_counts(smoothing)
}

proof fn a_region_has_only_placed_rows(sheet: [Quotation], name: Str) {
  claim analysis.from_region(sheet.filter(it => it.region is not none), name)
    == analysis.from_region(sheet, name)

  if sheet.size > 0 { a_region_has_only_placed_rows(sheet[..sheet.size - 1], name) }
}

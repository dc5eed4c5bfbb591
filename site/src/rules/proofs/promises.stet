part of promises

proof fn repeating_keeps_the_analysis(
  a: Analysis,
  b: Analysis,
  sheet: [Quotation],
  original: [Quotation],
  writer: Str,
  times: Int,
  method: Method,
  smoothing: Smoothing,
) {
  require a.is_analysis_of(sheet, method, smoothing), b.is_analysis_of(original, method, smoothing)
  require analysis.is_harmless(sheet, original, writer, times, method)

  claim a == b

  repeats.a_part_is_repeated_too(
    sheet,
    original,
    writer,
    times,
    it => it.is_counted(method.late_copies),
  )
  repeats.repeating_keeps_the_rows(sheet, original, writer, times)
  analysis.analyses_agree(a, b, sheet, original, writer, times, method, smoothing)
  analysis.the_same_rows_have_the_same_regions(a, b, sheet, original, method, smoothing)
}

proof fn uncounted_rows_change_nothing(
  a: Analysis,
  b: Analysis,
  sheet: [Quotation],
  original: [Quotation],
  method: Method,
  smoothing: Smoothing,
) {
  spec (kept_a, kept_b) =
    (counted(sheet, method.late_copies), counted(original, method.late_copies))

  require a.is_analysis_of(sheet, method, smoothing), b.is_analysis_of(original, method, smoothing)
  require is_permutation(kept_a, kept_b)

  claim a.country == b.country
  claim every region in a.regions {
    b.regions.has(region) or region.series.curve.points.size == 0
  }

  claim if a.findings() returns first {
    if b.findings() returns second { first == second }
  }

  analysis.analyses_agree(a, b, sheet, original, "", 1, method, smoothing)
  if a.findings() returns first {
    if b.findings() returns second {
      analysis.an_analysis_has_the_findings(a, first, sheet, method, smoothing)
      analysis.an_analysis_has_the_findings(b, second, original, method, smoothing)
      analysis.findings_agree(first, second, kept_a, kept_b, "", 1, method, smoothing)
    }
  }
}

proof fn a_region_is_listed_once(regions: [Region], quotations: [Quotation], name: Str) {
  require analysis.are_regions_of(regions.map(it => it.name), quotations)

  claim regions.count(it => it.name == name) == min(analysis.from_region(quotations, name).size, 1)

  prove regions.all_distinct(it => it.name)
  prove regions.count(it => it.name == name) <= 1
}

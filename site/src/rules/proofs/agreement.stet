part of analysis

// Two measurements agree if one's counted quotations are the other's, reordered or repeated.

pub spec fn is_harmless(
  sheet: [Quotation],
  original: [Quotation],
  writer: Str,
  times: Int,
  method: Method,
) -> Bool {
  is_repeated(sheet, original, writer, times) and (times == 1 or method.weighting == :by_writer)
}

proof fn series_agree(
  a: Series,
  b: Series,
  kept_a: [Quotation],
  kept_b: [Quotation],
  method: Method,
  smoothing: Smoothing,
) {
  require a.measures(kept_a, method, smoothing), b.measures(kept_b, method, smoothing)
  require have_same_votes(kept_a, kept_b, method)

  claim a.gaps == b.gaps and a.curve == b.curve and a.turning == b.turning

  curve.a_curve_is_unique(a.curve, b.curve, a.ledger, b.ledger, a.gaps, smoothing)
}

pub proof fn nothing_shows_nothing(
  series: Series,
  kept: [Quotation],
  method: Method,
  smoothing: Smoothing,
) {
  require series.measures(kept, method, smoothing), kept.size == 0

  claim series.curve.points.size == 0 and series.turning.crossing == :no_evidence

  if series.curve.stretches.first() is some(stretch) {
    prove series.gaps.has(stretch.from) and stretch.has(stretch.from)
  }
}

proof fn turnings_agree(
  a: Turning,
  b: Turning,
  kept_a: [Quotation],
  kept_b: [Quotation],
  method: Method,
  smoothing: Smoothing,
) {
  require is_turning_of(a, kept_a, method, smoothing), is_turning_of(b, kept_b, method, smoothing)
  require have_same_votes(kept_a, kept_b, method)

  claim a == b

  prove every first: Series {
    every second: Series {
      if first.measures(kept_a, method, smoothing) and second.measures(kept_b, method, smoothing) {
        first.turning == second.turning
      }
    }
  } by {
    if first.measures(kept_a, method, smoothing) and second.measures(kept_b, method, smoothing) {
      series_agree(first, second, kept_a, kept_b, method, smoothing)
    }
  }
}

proof fn a_turn_needs_quotations(
  turning: Turning,
  kept: [Quotation],
  method: Method,
  smoothing: Smoothing,
) {
  require is_turning_of(turning, kept, method, smoothing)

  claim kept.size > 0 or turning.crossing == :no_evidence

  prove every series: Series {
    if series.measures(kept, method, smoothing) and kept.size == 0 {
      series.turning.crossing == :no_evidence
    }
  } by {
    nothing_shows_nothing(series, kept, method, smoothing)
  }
}

proof fn a_turn_is_in_both(
  turn: Turn,
  turns: [Turn],
  kept_a: [Quotation],
  kept_b: [Quotation],
  method: Method,
  smoothing: Smoothing,
) {
  spec (local_a, local_b) = (from_region(kept_a, turn.region), from_region(kept_b, turn.region))

  require is_turning_of(turn.turning, local_a, method, smoothing),
    turn.turning.crossing != :no_evidence
  require are_turns_of(turns, kept_b, method, smoothing), every it in kept_a { kept_b.has(it) }
  require have_same_votes(local_a, local_b, method)

  claim turns.has(turn)

  a_turn_needs_quotations(turn.turning, local_a, method, smoothing)
  prove kept_b.has(local_a[0]) and local_a[0].region == turn.region
  prove every other in turns {
    if other.region == turn.region { other == turn }
  } by {
    turnings_agree(turn.turning, other.turning, local_a, local_b, method, smoothing)
  }
}

proof fn a_region_keeps_its_votes(
  sheet: [Quotation],
  original: [Quotation],
  writer: Str,
  times: Int,
  method: Method,
  name: Str,
) {
  require is_harmless(sheet, original, writer, times, method)

  spec (local, original_local) = (from_region(sheet, name), from_region(original, name))
  claim is_harmless(local, original_local, writer, times, method)
  claim have_same_votes(local, original_local, method)
    and have_same_votes(original_local, local, method)

  repeats.repeating_keeps_the_votes(local, original_local, writer, times, method)
}

proof fn turns_agree(
  a: [Turn],
  b: [Turn],
  sheet: [Quotation],
  original: [Quotation],
  writer: Str,
  times: Int,
  method: Method,
  smoothing: Smoothing,
) {
  require are_turns_of(a, sheet, method, smoothing), are_turns_of(b, original, method, smoothing)
  require is_harmless(sheet, original, writer, times, method)

  claim lead.compared(a) == lead.compared(b)

  prove every turn in lead.compared(a) { lead.compared(b).has(turn) } by {
    a_region_keeps_its_votes(sheet, original, writer, times, method, turn.region)
    a_turn_is_in_both(turn, b, sheet, original, method, smoothing)
  }

  prove every turn in lead.compared(b) { lead.compared(a).has(turn) } by {
    a_region_keeps_its_votes(sheet, original, writer, times, method, turn.region)
    a_turn_is_in_both(turn, a, original, sheet, method, smoothing)
  }

  same_members_sorted(lead.compared(a), lead.compared(b), (x, y) => x.region < y.region)
}

pub proof fn findings_agree(
  a: Findings,
  b: Findings,
  sheet: [Quotation],
  original: [Quotation],
  writer: Str,
  times: Int,
  method: Method,
  smoothing: Smoothing,
) {
  require a.are_those_of(sheet, method, smoothing), b.are_those_of(original, method, smoothing)
  require is_harmless(sheet, original, writer, times, method)

  claim a == b

  repeats.repeating_keeps_the_votes(sheet, original, writer, times, method)
  prove every first: Series {
    every second: Series {
      not (first.measures(sheet, method, smoothing)
          and second.measures(original, method, smoothing))
        or (first.curve == second.curve and first.turning == second.turning)
    }
  } by {
    if first.measures(sheet, method, smoothing) and second.measures(original, method, smoothing) {
      series_agree(first, second, sheet, original, method, smoothing)
    }
  }

  prove every first: List<Turn> {
    every second: List<Turn> {
      not (are_turns_of(first, sheet, method, smoothing)
          and are_turns_of(second, original, method, smoothing)
          and lead.lead(first) returns _
          and lead.lead(second) returns _)
        or lead.lead(first) == lead.lead(second)
    }
  } by {
    if are_turns_of(first, sheet, method, smoothing)
        and are_turns_of(second, original, method, smoothing) {
      turns_agree(first, second, sheet, original, writer, times, method, smoothing)
      lead.only_compared_regions_matter(first, second)
    }
  }
}

pub proof fn counting_and_placing_commute(
  quotations: [Quotation],
  name: Str,
  late_copies: quotation.LateCopies,
) {
  claim counted(from_region(quotations, name), late_copies)
    == from_region(counted(quotations, late_copies), name)
}

pub proof fn an_analysis_has_the_findings(
  analysis: Analysis,
  findings: Findings,
  quotations: [Quotation],
  method: Method,
  smoothing: Smoothing,
) {
  require analysis.is_analysis_of(quotations, method, smoothing)
  require findings.are_read_from(analysis.country, analysis.turns())

  spec kept = counted(quotations, method.late_copies)
  claim findings.are_those_of(kept, method, smoothing)

  prove every region in analysis.regions {
    is_turning_of(region.series.turning, from_region(kept, region.name), method, smoothing)
  } by {
    counting_and_placing_commute(quotations, region.name, method.late_copies)
  }

  prove are_turns_of(analysis.turns(), kept, method, smoothing)
}

pub proof fn whole_series_agree(
  a: Series,
  b: Series,
  sheet: [Quotation],
  original: [Quotation],
  writer: Str,
  times: Int,
  method: Method,
  smoothing: Smoothing,
) {
  spec (kept_a, kept_b) =
    (counted(sheet, method.late_copies), counted(original, method.late_copies))

  require a.is_series_of(sheet, method, smoothing), b.is_series_of(original, method, smoothing)
  require is_harmless(kept_a, kept_b, writer, times, method)

  claim a == b

  repeats.repeating_keeps_the_rows(kept_a, kept_b, writer, times)
  repeats.repeating_keeps_the_votes(kept_a, kept_b, writer, times, method)
  series_agree(a, b, kept_a, kept_b, method, smoothing)
  prove a.ledger.is_count_of(kept_b, method)

  // Both ledgers are then counts of the same quotations.
  ledger.a_count_is_unique(a.ledger, b.ledger, kept_b, method)
}

pub proof fn analyses_agree(
  a: Analysis,
  b: Analysis,
  sheet: [Quotation],
  original: [Quotation],
  writer: Str,
  times: Int,
  method: Method,
  smoothing: Smoothing,
) {
  spec (kept_a, kept_b) =
    (counted(sheet, method.late_copies), counted(original, method.late_copies))

  require a.is_analysis_of(sheet, method, smoothing), b.is_analysis_of(original, method, smoothing)
  require is_harmless(kept_a, kept_b, writer, times, method)

  claim a.country == b.country
  claim every region in a.regions {
    every other in b.regions { region.name != other.name or region == other }
  }

  claim every region in a.regions {
    b.regions.has(region) or region.series.curve.points.size == 0
  }

  whole_series_agree(a.country, b.country, sheet, original, writer, times, method, smoothing)
  prove every region in a.regions {
    every other in b.regions { region.name != other.name or region == other }
  } by {
    if region.name == other.name {
      counting_and_placing_commute(sheet, region.name, method.late_copies)
      counting_and_placing_commute(original, region.name, method.late_copies)
      whole_series_agree(
        region.series,
        other.series,
        from_region(sheet, region.name),
        from_region(original, region.name),
        writer,
        times,
        method,
        smoothing,
      )
    }
  }

  repeats.repeating_keeps_the_rows(kept_a, kept_b, writer, times)
  prove every region in a.regions {
    b.regions.has(region) or region.series.curve.points.size == 0
  } by {
    spec local = counted(from_region(sheet, region.name), method.late_copies)
    if local.size == 0 {
      nothing_shows_nothing(region.series, local, method, smoothing)
    } else {
      prove original.has(local[0])
    }
  }
}

pub proof fn the_same_rows_have_the_same_regions(
  a: Analysis,
  b: Analysis,
  sheet: [Quotation],
  original: [Quotation],
  method: Method,
  smoothing: Smoothing,
) {
  require a.is_analysis_of(sheet, method, smoothing), b.is_analysis_of(original, method, smoothing)
  require (every it in sheet { original.has(it) }), (every it in original { sheet.has(it) })

  claim a.regions.size == b.regions.size
    and every i, region in a.regions { region.name == b.regions[i].name }

  same_members_sorted(a.regions.map(it => it.name), b.regions.map(it => it.name), (x, y) => x < y)
}

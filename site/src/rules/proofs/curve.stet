part of curve

// The sum of the ledger's running totals for `first..end`, each held within the stretch's reach.
spec fn readings_before(
  ledger: Ledger,
  stretch: Span,
  first: Int,
  end: Int,
  column: Column,
) -> Int {
  decreases end - first

  if end <= first { return 0 }
  readings_before(ledger, stretch, first, end - 1, column)
    + ledger.reading(min(max(end - 1, stretch.from - 12), stretch.to + 13), column)
}

proof fn runs_add_up(
  ledger: Ledger,
  stretch: Span,
  reach: Int,
  first: Int,
  year: Int,
  column: Column,
) {
  require reach >= 0, first <= year + 1 - reach, stretch.from <= year <= stretch.to

  claim range_list(0, reach).sum(width => {
    ledger.reading(min(year + width, stretch.to + 12) + 1, column)
      - ledger.reading(max(year - width, stretch.from - 12), column)
  })
    == readings_before(ledger, stretch, first, year + 1 + reach, column)
      - 2 * readings_before(ledger, stretch, first, year + 1, column)
      + readings_before(ledger, stretch, first, year + 1 - reach, column)

  if reach > 0 { runs_add_up(ledger, stretch, reach - 1, first, year, column) }
}

proof fn three_lookups_give_the_taper(
  ledger: Ledger,
  stretch: Span,
  reach: Int,
  first: Int,
  year: Int,
) {
  require reach > 0, first <= year + 1 - reach, stretch.from <= year <= stretch.to

  claim every column: Column {
    tapered(ledger, stretch, 12, reach, year, column)
      == (
        readings_before(ledger, stretch, first, year + 1 + reach, column)
          - 2 * readings_before(ledger, stretch, first, year + 1, column)
          + readings_before(ledger, stretch, first, year + 1 - reach, column)
      ) / reach
  } by {
    runs_add_up(ledger, stretch, reach, first, year, column)
  }
}

proof fn a_stretch_ends_at_gaps(gaps: Gaps, stretches: [Span], span: Span) {
  require gaps.lie_between(stretches), stretches.has(span)

  claim span.from == first_year or gaps.has(span.from - 1)
  claim span.to == last_year or gaps.has(span.to + 1)
  claim every year in span.from..=span.to { not gaps.has(year) }
}

proof fn a_stretch_is_in_both(gaps: Gaps, a: [Span], b: [Span], span: Span) {
  require gaps.lie_between(a), gaps.lie_between(b), a.has(span)

  claim b.has(span)

  a_stretch_ends_at_gaps(gaps, a, span)
  prove every other in b {
    if other.has(span.from) { other == span }
  } by {
    a_stretch_ends_at_gaps(gaps, b, other)
  }
}

proof fn a_point_is_on_both(
  a: Curve,
  b: Curve,
  ledger_a: Ledger,
  ledger_b: Ledger,
  gaps: Gaps,
  smoothing: Smoothing,
  point: Point,
) {
  require a.is_drawn_from(ledger_a, gaps, smoothing), b.is_drawn_from(ledger_b, gaps, smoothing)
  require ledger_a.reads_like(ledger_b), a.stretches == b.stretches, a.points.has(point)

  claim b.points.has(point)

  prove every stretch in a.stretches {
    if point.is_on(stretch, ledger_a, smoothing.reach) { b.points.has(point) }
  } by {
    prove has_year(b.points, point.year)
    prove every column: Column {
      tapered(ledger_a, stretch, 12, smoothing.reach, point.year, column)
        == tapered(ledger_b, stretch, 12, smoothing.reach, point.year, column)
    }
  }
}

// A curve depends only on the gaps, and on what its ledger says of each year.
pub proof fn a_curve_is_unique(
  a: Curve,
  b: Curve,
  ledger_a: Ledger,
  ledger_b: Ledger,
  gaps: Gaps,
  smoothing: Smoothing,
) {
  require a.is_drawn_from(ledger_a, gaps, smoothing), b.is_drawn_from(ledger_b, gaps, smoothing)
  require ledger_a.reads_like(ledger_b)

  claim a == b

  prove every span in a.stretches { b.stretches.has(span) } by {
    a_stretch_is_in_both(gaps, a.stretches, b.stretches, span)
  }

  // And the other way round.
  prove every span in b.stretches { a.stretches.has(span) } by {
    a_stretch_is_in_both(gaps, b.stretches, a.stretches, span)
  }

  same_members_sorted(a.stretches, b.stretches, (x, y) => x.from < y.from)
  prove every point in a.points { b.points.has(point) } by {
    a_point_is_on_both(a, b, ledger_a, ledger_b, gaps, smoothing, point)
  }

  prove every point in b.points { a.points.has(point) } by {
    a_point_is_on_both(b, a, ledger_b, ledger_a, gaps, smoothing, point)
  }

  same_members_sorted(a.points, b.points, (x, y) => x.year < y.year)
}

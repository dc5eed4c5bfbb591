part of curve

// The sum of the ledger's running totals for `first..end`, each held within the stretch's reach.
spec fn readings_before(
  ledger: Ledger,
  stretch: Span,
  margin: Int,
  first: Int,
  end: Int,
  column: Column,
) -> Int {
  decreases end - first

  if end <= first { return 0 }
  readings_before(ledger, stretch, margin, first, end - 1, column)
    + ledger.reading(min(max(end - 1, stretch.from - margin), stretch.to + margin + 1), column)
}

proof fn runs_add_up(
  ledger: Ledger,
  stretch: Span,
  margin: Int,
  reach: Int,
  first: Int,
  year: Int,
  column: Column,
) {
  require margin >= 0, reach >= 0, first <= year + 1 - reach, stretch.from <= year <= stretch.to

  claim range_list(0, reach).sum(width => {
    ledger.reading(min(year + width, stretch.to + margin) + 1, column)
      - ledger.reading(max(year - width, stretch.from - margin), column)
  })
    == readings_before(ledger, stretch, margin, first, year + 1 + reach, column)
      - 2 * readings_before(ledger, stretch, margin, first, year + 1, column)
      + readings_before(ledger, stretch, margin, first, year + 1 - reach, column)

  if reach > 0 {
    runs_add_up(ledger, stretch, margin, reach - 1, first, year, column)
  }
}

proof fn three_lookups_give_the_taper(
  ledger: Ledger,
  stretch: Span,
  margin: Int,
  reach: Int,
  first: Int,
  year: Int,
) {
  require margin >= 0, reach > 0, first <= year + 1 - reach, stretch.from <= year <= stretch.to

  claim every column: Column {
    tapered(ledger, stretch, margin, reach, year, column)
      == (
        readings_before(ledger, stretch, margin, first, year + 1 + reach, column)
          - 2 * readings_before(ledger, stretch, margin, first, year + 1, column)
          + readings_before(ledger, stretch, margin, first, year + 1 - reach, column)
      ) / reach
  } by {
    runs_add_up(ledger, stretch, margin, reach, first, year, column)
  }
}

proof fn points_rise_with_the_taper(
  points: [Point],
  ledger: Ledger,
  stretch: Span,
  margin: Int,
  reach: Int,
) {
  require points.size == stretch.length(),
    every i, point in points {
      point.year == stretch.from + i and point.is_tapered(stretch, ledger, margin, reach)
    }

  claim every level in dated_levels {
    every year in stretch.from..=stretch.to {
      is_rise(points, level, year - stretch.from)
        == taper_rises(ledger, stretch, margin, reach, level, year)
    }
  }
}

proof fn like_ledgers_taper_alike(a: Ledger, b: Ledger, stretch: Span, margin: Int, reach: Int) {
  require a.reads_like(b), 0 <= margin <= 12, 0 < reach <= 50

  claim every year in stretch.from..=stretch.to {
    every column: Column {
      tapered(a, stretch, margin, reach, year, column)
        == tapered(b, stretch, margin, reach, year, column)
    }
  }
}

proof fn like_ledgers_have_like_margins(a: Ledger, b: Ledger, stretch: Span, reach: Int) {
  require a.reads_like(b), 0 < reach <= 50

  claim margin_of(a, stretch, reach) == margin_of(b, stretch, reach)

  like_ledgers_taper_alike(a, b, stretch, 0, reach)
  like_ledgers_taper_alike(a, b, stretch, 12, reach)
}

pub proof fn a_rise_is_the_stretchs_own(
  curve: Curve,
  ledger: Ledger,
  gaps: Gaps,
  smoothing: Smoothing,
  level: Percent,
  year: Int,
) {
  require curve.is_drawn_from(ledger, gaps, smoothing)
  require dated_levels.has(level), crossing.rises_in(curve.points, level, year)

  claim any stretch in curve.stretches {
    taper_rises(ledger, stretch, 0, smoothing.reach, level, year)
  }

  prove any stretch in curve.stretches {
    taper_rises(
      ledger,
      stretch,
      margin_of(ledger, stretch, smoothing.reach),
      smoothing.reach,
      level,
      year,
    )
  }
}

proof fn a_stretch_ends_at_gaps(gaps: Gaps, stretches: [Span], span: Span) {
  require gaps.lie_between(stretches), stretches.has(span)

  claim span.from == first_year or gaps.has(span.from - 1)
  claim span.to == last_year or gaps.has(span.to + 1)
  claim every year in span.from..=span.to { not gaps.has(year) }
}

proof fn a_stretch_is_in_both(gaps: Gaps, a: [Span], b: [Span], span: Span) {
  require gaps.lie_between(a), gaps.lie_between(b), a.has(span)

  claim b.has(span)

  a_stretch_ends_at_gaps(gaps, a, span)
  prove every other in b {
    if other.has(span.from) { other == span }
  } by {
    a_stretch_ends_at_gaps(gaps, b, other)
  }
}

proof fn a_point_is_on_both(
  a: Curve,
  b: Curve,
  ledger_a: Ledger,
  ledger_b: Ledger,
  gaps: Gaps,
  smoothing: Smoothing,
  point: Point,
) {
  require a.is_drawn_from(ledger_a, gaps, smoothing), b.is_drawn_from(ledger_b, gaps, smoothing)
  require ledger_a.reads_like(ledger_b), a.stretches == b.stretches, a.points.has(point)

  claim b.points.has(point)

  prove every stretch in a.stretches {
    if point.is_on(stretch, ledger_a, smoothing.reach) { b.points.has(point) }
  } by {
    prove has_year(b.points, point.year)
    like_ledgers_have_like_margins(ledger_a, ledger_b, stretch, smoothing.reach)
    like_ledgers_taper_alike(
      ledger_a,
      ledger_b,
      stretch,
      margin_of(ledger_a, stretch, smoothing.reach),
      smoothing.reach,
    )
  }
}

// A curve depends only on the gaps, and on what its ledger says of each year.
pub proof fn a_curve_is_unique(
  a: Curve,
  b: Curve,
  ledger_a: Ledger,
  ledger_b: Ledger,
  gaps: Gaps,
  smoothing: Smoothing,
) {
  require a.is_drawn_from(ledger_a, gaps, smoothing), b.is_drawn_from(ledger_b, gaps, smoothing)
  require ledger_a.reads_like(ledger_b)

  claim a == b

  prove every span in a.stretches { b.stretches.has(span) } by {
    a_stretch_is_in_both(gaps, a.stretches, b.stretches, span)
  }

  // And the other way round.
  prove every span in b.stretches { a.stretches.has(span) } by {
    a_stretch_is_in_both(gaps, b.stretches, a.stretches, span)
  }

  same_members_sorted(a.stretches, b.stretches, (x, y) => x.from < y.from)
  prove every point in a.points { b.points.has(point) } by {
    a_point_is_on_both(a, b, ledger_a, ledger_b, gaps, smoothing, point)
  }

  prove every point in b.points { a.points.has(point) } by {
    a_point_is_on_both(b, a, ledger_b, ledger_a, gaps, smoothing, point)
  }

  same_members_sorted(a.points, b.points, (x, y) => x.year < y.year)
}

part of curve

// The sum of the weights' running totals, counted from `start`, for the years `start..end`.
spec fn totals_before(
  ledger: Ledger,
  first: Int,
  last: Int,
  start: Int,
  end: Int,
  part: Part,
) -> Int {
  decreases end - start

  if end <= start { return 0 }
  totals_before(ledger, first, last, start, end - 1, part)
    + weight_between(ledger, first, last, start, end - 1, part)
}

proof fn runs_add_up(
  ledger: Ledger,
  first: Int,
  last: Int,
  reach: Int,
  start: Int,
  year: Int,
  part: Part,
) {
  require reach >= 0, start <= year + 1 - reach

  claim range_list(0, reach).sum(width => {
    weight_between(ledger, first, last, year - width, year + width + 1, part)
  })
    == totals_before(ledger, first, last, start, year + 1 + reach, part)
      - 2 * totals_before(ledger, first, last, start, year + 1, part)
      + totals_before(ledger, first, last, start, year + 1 - reach, part)

  if reach > 0 {
    runs_add_up(ledger, first, last, reach - 1, start, year, part)
  }
}

proof fn three_lookups_give_the_taper(
  ledger: Ledger,
  stretch: Span,
  margin: Int,
  reach: Int,
  start: Int,
  year: Int,
) {
  spec (first, last) = (stretch.from - margin, stretch.to + margin)

  require reach > 0, start <= year + 1 - reach

  claim every part: Part {
    tapered(ledger, stretch, margin, reach, year, part)
      == (
        totals_before(ledger, first, last, start, year + 1 + reach, part)
          - 2 * totals_before(ledger, first, last, start, year + 1, part)
          + totals_before(ledger, first, last, start, year + 1 - reach, part)
      ) / reach
  } by {
    runs_add_up(ledger, first, last, reach, start, year, part)
  }
}

proof fn points_rise_with_the_taper(
  points: [Point],
  ledger: Ledger,
  stretch: Span,
  margin: Int,
  reach: Int,
) {
  require points.size == stretch.length(),
    every i, point in points {
      point.year == stretch.from + i and point.is_tapered(stretch, ledger, margin, reach)
    }

  claim every level in dated_levels {
    every year in stretch.from..=stretch.to {
      is_rise(points, level, year - stretch.from)
        == taper_rises(ledger, stretch, margin, reach, level, year)
    }
  }
}

proof fn like_weights_taper_alike(
  a: Ledger,
  b: Ledger,
  stretch: Span,
  margin_a: Int,
  margin_b: Int,
  reach: Int,
  year: Int,
  part: Part,
) {
  spec (first_a, last_a) = (stretch.from - margin_a, stretch.to + margin_a)
  spec (first_b, last_b) = (stretch.from - margin_b, stretch.to + margin_b)

  require every other in year - reach + 1..year + reach {
    weight(a, first_a, last_a, other, part) == weight(b, first_b, last_b, other, part)
  }

  claim tapered(a, stretch, margin_a, reach, year, part)
    == tapered(b, stretch, margin_b, reach, year, part)

  prove every width in 0..reach {
    weight_between(a, first_a, last_a, year - width, year + width + 1, part)
      == weight_between(b, first_b, last_b, year - width, year + width + 1, part)
  }
}

proof fn the_middle_is_out_of_reach(ledger: Ledger, stretch: Span, reach: Int) {
  claim every year in stretch.from + reach + 12..=stretch.to - reach - 12 {
    every part: Part {
      tapered(ledger, stretch, 12, reach, year, part)
        == tapered(ledger, stretch, 0, reach, year, part)
    }
  } by {
    like_weights_taper_alike(ledger, ledger, stretch, 12, 0, reach, year, part)
  }
}

proof fn like_ledgers_taper_alike(a: Ledger, b: Ledger, stretch: Span, margin: Int, reach: Int) {
  require a.reads_like(b), 0 <= margin <= 12, 0 < reach <= 50

  claim every year in stretch.from..=stretch.to {
    every part: Part {
      tapered(a, stretch, margin, reach, year, part)
        == tapered(b, stretch, margin, reach, year, part)
    }
  } by {
    like_weights_taper_alike(a, b, stretch, margin, margin, reach, year, part)
  }
}

pub proof fn like_stretches_taper_alike(a: Ledger, b: Ledger, stretch: Span, reach: Int) {
  require a.tallies_like(b, stretch)

  claim every year in stretch.from..=stretch.to {
    every part: Part {
      tapered(a, stretch, 0, reach, year, part) == tapered(b, stretch, 0, reach, year, part)
    }
  } by {
    like_weights_taper_alike(a, b, stretch, 0, 0, reach, year, part)
  }
}

proof fn like_ledgers_have_like_margins(a: Ledger, b: Ledger, stretch: Span, reach: Int) {
  require a.reads_like(b), 0 < reach <= 50

  claim margin_of(a, stretch, reach) == margin_of(b, stretch, reach)

  like_ledgers_taper_alike(a, b, stretch, 0, reach)
  like_ledgers_taper_alike(a, b, stretch, 12, reach)
}

pub proof fn a_rise_is_the_stretchs_own(
  curve: Curve,
  ledger: Ledger,
  gaps: Gaps,
  smoothing: Smoothing,
  level: Percent,
  year: Int,
) {
  require curve.is_drawn_from(ledger, gaps, smoothing)
  require dated_levels.has(level), levels.rises_in(curve.points, level, year)

  claim any stretch in curve.stretches {
    taper_rises(ledger, stretch, 0, smoothing.reach, level, year)
  }

  prove any stretch in curve.stretches {
    taper_rises(
      ledger,
      stretch,
      margin_of(ledger, stretch, smoothing.reach),
      smoothing.reach,
      level,
      year,
    )
  }
}

proof fn a_stretch_ends_at_gaps(gaps: Gaps, stretches: [Span], span: Span) {
  require gaps.lie_between(stretches), stretches.has(span)

  claim span.from == first_year or gaps.has(span.from - 1)
  claim span.to == last_year or gaps.has(span.to + 1)
  claim every year in span.from..=span.to { not gaps.has(year) }
}

proof fn a_stretch_is_in_both(gaps: Gaps, a: [Span], b: [Span], span: Span) {
  require gaps.lie_between(a), gaps.lie_between(b), a.has(span)

  claim b.has(span)

  a_stretch_ends_at_gaps(gaps, a, span)
  prove every other in b {
    if other.has(span.from) { other == span }
  } by {
    a_stretch_ends_at_gaps(gaps, b, other)
  }
}

proof fn a_point_is_on_both(
  a: Curve,
  b: Curve,
  ledger_a: Ledger,
  ledger_b: Ledger,
  gaps: Gaps,
  smoothing: Smoothing,
  point: Point,
) {
  require a.is_drawn_from(ledger_a, gaps, smoothing), b.is_drawn_from(ledger_b, gaps, smoothing)
  require ledger_a.reads_like(ledger_b), a.stretches == b.stretches, a.points.has(point)

  claim b.points.has(point)

  prove every stretch in a.stretches {
    if point.is_on(stretch, ledger_a, smoothing.reach) { b.points.has(point) }
  } by {
    prove has_year(b.points, point.year)
    like_ledgers_have_like_margins(ledger_a, ledger_b, stretch, smoothing.reach)
    like_ledgers_taper_alike(
      ledger_a,
      ledger_b,
      stretch,
      margin_of(ledger_a, stretch, smoothing.reach),
      smoothing.reach,
    )
  }
}

// A curve depends only on the gaps, and on what its ledger says of each year.
pub proof fn a_curve_is_unique(
  a: Curve,
  b: Curve,
  ledger_a: Ledger,
  ledger_b: Ledger,
  gaps: Gaps,
  smoothing: Smoothing,
) {
  require a.is_drawn_from(ledger_a, gaps, smoothing), b.is_drawn_from(ledger_b, gaps, smoothing)
  require ledger_a.reads_like(ledger_b)

  claim a == b

  prove every span in a.stretches { b.stretches.has(span) } by {
    a_stretch_is_in_both(gaps, a.stretches, b.stretches, span)
  }

  // And the other way round.
  prove every span in b.stretches { a.stretches.has(span) } by {
    a_stretch_is_in_both(gaps, b.stretches, a.stretches, span)
  }

  same_members_sorted(a.stretches, b.stretches, (x, y) => x.from < y.from)
  prove every point in a.points { b.points.has(point) } by {
    a_point_is_on_both(a, b, ledger_a, ledger_b, gaps, smoothing, point)
  }

  prove every point in b.points { a.points.has(point) } by {
    a_point_is_on_both(b, a, ledger_b, ledger_a, gaps, smoothing, point)
  }

  same_members_sorted(a.points, b.points, (x, y) => x.year < y.year)
}

pub proof fn no_point_is_negative(curve: Curve, ledger: Ledger, gaps: Gaps, smoothing: Smoothing) {
  require curve.is_drawn_from(ledger, gaps, smoothing), ledger.never_shrinks()

  claim are_never_negative(curve.points)

  prove every point in curve.points {
    every stretch in curve.stretches {
      not point.is_on(stretch, ledger, smoothing.reach)
        or (point.weights.get(:older) >= 0 and point.weights.get(:newer) >= 0)
    }
  } by {
    spec margin = margin_of(ledger, stretch, smoothing.reach)
    no_taper_is_negative(ledger, stretch, margin, smoothing.reach, point.year, :older)
    no_taper_is_negative(ledger, stretch, margin, smoothing.reach, point.year, :newer)
  }
}

proof fn no_taper_is_negative(
  ledger: Ledger,
  stretch: Span,
  margin: Int,
  reach: Int,
  year: Int,
  part: Part,
) {
  require ledger.never_shrinks(), 0 <= margin <= 12, part == :older or part == :newer

  claim tapered(ledger, stretch, margin, reach, year, part) >= 0

  spec (first, last) = (stretch.from - margin, stretch.to + margin)
  prove every width in range_list(0, reach) {
    weight_between(ledger, first, last, year - width, year + width + 1, part) >= 0
  } by {
    prove every at in range_list(year - width, year + width + 1) {
      weight(ledger, first, last, at, part) >= 0
    }
  }
}

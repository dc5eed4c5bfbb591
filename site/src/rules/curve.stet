// The newer form's share, year by year, with its uncertainty.
import ./census { gap_years }
import ./crossing { Percent, dated_levels, is_rise, rises_at, surplus }
import ./gaps { Gaps }
import ./ledger { Ledger }
import ./votes { Column, Tally, whole }
import ./years { Span, first_year, last_year }

part proofs/curve

// A year's share takes in the years around it, which count for less and less until `reach`.
pub table Smoothing | label: Str  | reach: Int {
  light             | "±15 years" | 15
  medium            | "±30 years" | 30
  heavy             | "±50 years" | 50
}

// The normal deviate for a 95% interval.
const deviate = 1.96

pub data Point { year: Int, tally: Tally }

pub fn Point.share(self) -> F64 { F64(@tally.newer) / F64(@tally.older + @tally.newer) }

pub fn Point.writers(self) -> F64 { F64(@tally.writers) / F64(whole) }

// Wilson's interval. Its sample is the writers and not their quotations, so nobody can narrow it by
// repeating themselves.
pub fn Point.band(self) -> (F64, F64) {
  (share, spread) = (@share(), deviate * deviate / @writers())
  middle = (share + spread / 2.0) / (1.0 + spread)
  half = (share * (1.0 - share) * spread + spread * spread / 4.0).sqrt() / (1.0 + spread)
  (max(middle - half, 0.0), min(middle + half, 1.0))
}

// There's a point for each year of each stretch, in order, and none in the gaps between them.
pub data Curve { stretches: List<Span>, points: List<Point> }

pub spec fn has_year(points: [Point], year: Int) -> Bool {
  any point in points { point.year == year }
}

pub spec fn are_in_order(points: [Point]) -> Bool {
  every later in 0..points.size {
    every earlier in 0..later { points[earlier].year < points[later].year }
  }
}

// A triangular taper, as the mean of the runs year ± 0, year ± 1 and so on. Each run is cut off
// `margin` years beyond the stretch.
pub spec fn tapered(
  ledger: Ledger,
  stretch: Span,
  margin: Int,
  reach: Int,
  year: Int,
  column: Column,
) -> Int {
  opaque

  if reach < 1 { return 0 }
  range_list(0, reach).sum(width => {
    ledger.reading(min(year + width, stretch.to + margin) + 1, column)
      - ledger.reading(max(year - width, stretch.from - margin), column)
  }) / reach
}

// Whether the tapered share rises to the level in this year of the stretch, from the one before.
pub spec fn taper_rises(
  ledger: Ledger,
  stretch: Span,
  margin: Int,
  reach: Int,
  level: Percent,
  year: Int,
) -> Bool {
  stretch.from < year <= stretch.to
    and not taper_reaches(ledger, stretch, margin, reach, level, year - 1)
    and taper_reaches(ledger, stretch, margin, reach, level, year)
}

spec fn taper_reaches(
  ledger: Ledger,
  stretch: Span,
  margin: Int,
  reach: Int,
  level: Percent,
  year: Int,
) -> Bool {
  older = tapered(ledger, stretch, margin, reach, year, :older)
  newer = tapered(ledger, stretch, margin, reach, year, :newer)
  surplus(older, newer, level) >= 0
}

// How many years of the gaps beside it a stretch takes in.
pub spec fn margin_of(ledger: Ledger, stretch: Span, reach: Int) -> Int {
  opaque

  is_harmless = every level in dated_levels {
    every year in stretch.from..=stretch.to {
      not taper_rises(ledger, stretch, 12, reach, level, year)
        or taper_rises(ledger, stretch, 0, reach, level, year)
    }
  }

  if is_harmless { 12 } else { 0 }
}

pub spec fn Point.is_on(self, stretch: Span, ledger: Ledger, reach: Int) -> Bool {
  @is_tapered(stretch, ledger, margin_of(ledger, stretch, reach), reach)
}

spec fn Point.is_tapered(self, stretch: Span, ledger: Ledger, margin: Int, reach: Int) -> Bool {
  stretch.from <= @year <= stretch.to and every column: Column {
    @tally.get(column) == tapered(ledger, stretch, margin, reach, @year, column)
  }
}

pub spec fn Curve.is_drawn_from(self, ledger: Ledger, gaps: Gaps, smoothing: Smoothing) -> Bool {
  gaps.lie_between(@stretches)
    and are_in_order(@points)
    and (every stretch in @stretches {
      every year in stretch.from..=stretch.to { has_year(@points, year) }
    })
    and (every point in @points {
      any stretch in @stretches { point.is_on(stretch, ledger, smoothing.reach) }
    })
}

pub fn Curve.new(ledger: Ledger, gaps: Gaps, smoothing: Smoothing) -> Curve {
  claim result.is_drawn_from(ledger, gaps, smoothing)
  claim every point in result.points {
    first_year <= point.year <= last_year and not gaps.has(point.year)
  }

  claim every year in first_year..=last_year { gaps.has(year) or has_year(result.points, year) }

  stretches = gaps.attested_spans()
  var points = List<Point>()
  for at, stretch in stretches {
    invariant are_in_order(points)
    invariant every point in points {
      any span in stretches[..at] { point.is_on(span, ledger, smoothing.reach) }
    }

    invariant every span in stretches[..at] {
      every year in span.from..=span.to { has_year(points, year) }
    }

    spec before = points
    points.append(smoothed(ledger, stretch, smoothing.reach))
    prove every year in stretch.from..=stretch.to {
      points[before.size + year - stretch.from].year == year
    }
  }

  Curve { stretches, points }
}

// A stretch takes in half a gap beyond each end, so that its first and last years don't hang on one
// writer. But that could drag a change out of the gap, to be dated. So if it makes the share rise
// to a level in any year in which it otherwise wouldn't, the stretch keeps to its own years.
fn smoothed(ledger: Ledger, stretch: Span, reach: Int) -> List<Point> {
  proved require 0 < reach <= 50
  claim result.size == stretch.length()
    and every i, point in result { point.year == stretch.from + i }
  claim every point in result { point.is_on(stretch, ledger, reach) }

  wide = taper(ledger, stretch, gap_years / 2, reach)
  own = taper(ledger, stretch, 0, reach)
  proof points_rise_with_the_taper(wide, ledger, stretch, 12, reach)
  proof points_rise_with_the_taper(own, ledger, stretch, 0, reach)
  if dated_levels.all(level => shares_every_rise(own, wide, level)) { wide } else { own }
}

fn shares_every_rise(own: [Point], wide: [Point], level: Percent) -> Bool {
  proved require own.size == wide.size
  claim result == every i in 1..wide.size { not is_rise(wide, level, i) or is_rise(own, level, i) }

  for i in 1..wide.size {
    if rises_at(wide, level, i) and not rises_at(own, level, i) { return false }
  }

  true
}

fn taper(ledger: Ledger, stretch: Span, margin: Int, reach: Int) -> List<Point> {
  proved require 0 <= margin <= 12, 0 < reach <= 50
  claim result.size == stretch.length()
    and every i, point in result { point.year == stretch.from + i }
  claim every point in result { point.is_tapered(stretch, ledger, margin, reach) }

  (start, end) = (stretch.from - margin, stretch.to + margin + 1)
  first = stretch.from - reach + 1

  // Sums of the ledger's running totals, from which each year's tapered sum takes three lookups.
  var sums: List<Tally> = [Tally {}]
  for i in 0..stretch.length() + 2 * reach - 1 {
    invariant sums.size == i + 1
    invariant every j, sum in sums {
      every column: Column {
        sum.get(column) == readings_before(ledger, stretch, margin, first, first + j, column)
      }
    }

    sums.push(sums[i].plus(ledger.before((first + i).clamp(start, end))))
  }

  List.filled_by(stretch.length(), i => {
    proof three_lookups_give_the_taper(ledger, stretch, margin, reach, first, stretch.from + i)
    later = sums[i + 2 * reach].minus(sums[i + reach])
    earlier = sums[i + reach].minus(sums[i])
    Point { year: stretch.from + i, tally: later.minus(earlier).divided_by(reach) }
  })
}

pub fn Curve.at(self, year: Int) -> Point? {
  point = try @points.get(@points.partition_point(it => it.year < year))
  if point.year == year { point } else { none }
}

pub fn Curve.points_in(self, span: Span) -> [Point] {
  @points[
    @points.partition_point(it => it.year < span.from)..@points.partition_point(
      it => it.year <= span.to
    )
  ]
}

// The gaps that have evidence on both sides.
pub fn Curve.gaps(self) -> List<Span> {
  var gaps = List<Span>()
  for i in 1..@stretches.size {
    gaps.push(Span { from: @stretches[i - 1].to + 1, to: @stretches[i].from - 1 })
  }

  gaps
}

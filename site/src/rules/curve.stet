// The newer form's share, year by year, with its uncertainty.
import ./census { gap_years }
import ./crowds { Part, Weights, weigh, weight }
import ./gaps { Gaps }
import ./ledger { Ledger }
import ./levels { Percent, dated_levels, is_rise, rises_at, surplus }
import ./years { Span, first_year, last_year }

part proofs/curve

// A year's share takes in the years around it, which count for less and less until `reach`.
pub table Smoothing | label: Str  | reach: Int {
  light             | "±15 years" | 15
  medium            | "±30 years" | 30
  heavy             | "±50 years" | 50
}

// The normal deviate for a 95% interval.
const deviate = 1.96

pub data Point { year: Int, weights: Weights }

pub fn Point.share(self) -> F64 { F64(@weights.newer) / F64(@weights.older + @weights.newer) }

// Wilson's interval. Its sample is the writers and not their quotations, so nobody can narrow it by
// repeating themselves.
pub fn Point.band(self) -> (F64, F64) {
  (share, spread) = (@share(), deviate * deviate / @weights.sample())
  middle = (share + spread / 2.0) / (1.0 + spread)
  half = (share * (1.0 - share) * spread + spread * spread / 4.0).sqrt() / (1.0 + spread)
  (max(middle - half, 0.0), min(middle + half, 1.0))
}

// There's a point for each year of each stretch, in order, and none in the gaps between them.
pub data Curve { stretches: List<Span>, points: List<Point> }

pub spec fn has_year(points: [Point], year: Int) -> Bool {
  any point in points { point.year == year }
}

pub spec fn are_in_order(points: [Point]) -> Bool {
  every later in 0..points.size {
    every earlier in 0..later { points[earlier].year < points[later].year }
  }
}

// Only then is a point that's at one level at every lower one too.
pub spec fn are_never_negative(points: [Point]) -> Bool {
  every point in points { point.weights.older >= 0 and point.weights.newer >= 0 }
}

// The weights of the years `from..end`, when those from `first` to `last` are taken in.
spec fn weight_between(
  ledger: Ledger,
  first: Int,
  last: Int,
  from: Int,
  end: Int,
  part: Part,
) -> Int {
  range_list(from, end).sum(year => weight(ledger, first, last, year, part))
}

// A triangular taper, as the mean of the runs year ± 0, year ± 1 and so on. The stretch takes in
// `margin` years beyond each end.
pub spec fn tapered(
  ledger: Ledger,
  stretch: Span,
  margin: Int,
  reach: Int,
  year: Int,
  part: Part,
) -> Int {
  opaque

  if reach < 1 { return 0 }
  (first, last) = (stretch.from - margin, stretch.to + margin)
  range_list(0, reach).sum(width => {
    weight_between(ledger, first, last, year - width, year + width + 1, part)
  }) / reach
}

// Whether the tapered share rises to the level in this year of the stretch, from the one before.
pub spec fn taper_rises(
  ledger: Ledger,
  stretch: Span,
  margin: Int,
  reach: Int,
  level: Percent,
  year: Int,
) -> Bool {
  stretch.from < year <= stretch.to
    and not taper_reaches(ledger, stretch, margin, reach, level, year - 1)
    and taper_reaches(ledger, stretch, margin, reach, level, year)
}

spec fn taper_reaches(
  ledger: Ledger,
  stretch: Span,
  margin: Int,
  reach: Int,
  level: Percent,
  year: Int,
) -> Bool {
  older = tapered(ledger, stretch, margin, reach, year, :older)
  newer = tapered(ledger, stretch, margin, reach, year, :newer)
  surplus(older, newer, level) >= 0
}

// How many years of the gaps beside it a stretch takes in.
pub spec fn margin_of(ledger: Ledger, stretch: Span, reach: Int) -> Int {
  opaque

  is_harmless = every level in dated_levels {
    every year in stretch.from..=stretch.to {
      not taper_rises(ledger, stretch, 12, reach, level, year)
        or taper_rises(ledger, stretch, 0, reach, level, year)
    }
  }

  if is_harmless { 12 } else { 0 }
}

pub spec fn Point.is_on(self, stretch: Span, ledger: Ledger, reach: Int) -> Bool {
  @is_tapered(stretch, ledger, margin_of(ledger, stretch, reach), reach)
}

spec fn Point.is_tapered(self, stretch: Span, ledger: Ledger, margin: Int, reach: Int) -> Bool {
  stretch.from <= @year <= stretch.to and every part: Part {
    @weights.get(part) == tapered(ledger, stretch, margin, reach, @year, part)
  }
}

pub spec fn Curve.is_drawn_from(self, ledger: Ledger, gaps: Gaps, smoothing: Smoothing) -> Bool {
  gaps.lie_between(@stretches)
    and are_in_order(@points)
    and (every stretch in @stretches {
      every year in stretch.from..=stretch.to { has_year(@points, year) }
    })
    and (every point in @points {
      any stretch in @stretches { point.is_on(stretch, ledger, smoothing.reach) }
    })
}

pub fn Curve.new(ledger: Ledger, gaps: Gaps, smoothing: Smoothing) -> Curve {
  claim result.is_drawn_from(ledger, gaps, smoothing)
  claim every point in result.points {
    first_year <= point.year <= last_year and not gaps.has(point.year)
  }

  claim every year in first_year..=last_year { gaps.has(year) or has_year(result.points, year) }

  stretches = gaps.attested_spans()
  var points = List<Point>()
  for at, stretch in stretches {
    invariant are_in_order(points)
    invariant every point in points {
      any span in stretches[..at] { point.is_on(span, ledger, smoothing.reach) }
    }

    invariant every span in stretches[..at] {
      every year in span.from..=span.to { has_year(points, year) }
    }

    spec before = points
    points.append(smoothed(ledger, stretch, smoothing.reach))
    prove every year in stretch.from..=stretch.to {
      points[before.size + year - stretch.from].year == year
    }
  }

  Curve { stretches, points }
}

// A stretch takes in half a gap beyond each end, so that its first and last years don't hang on one
// writer. But that could drag a change out of the gap, to be dated. So if it makes the share rise
// to a level in any year in which it otherwise wouldn't, the stretch keeps to its own years.
fn smoothed(ledger: Ledger, stretch: Span, reach: Int) -> List<Point> {
  proved require 0 < reach <= 50
  claim result.size == stretch.length()
    and every i, point in result { point.year == stretch.from + i }
  claim every point in result { point.is_on(stretch, ledger, reach) }

  wide = taper(ledger, stretch, gap_years / 2, reach)
  proof points_rise_with_the_taper(wide, ledger, stretch, 12, reach)

  // The gaps' years reach no further in than this, by the taper or by a crowd. Most rises are
  // beyond that, which saves a second taper.
  depth = reach + gap_years / 2
  proof the_middle_is_out_of_reach(ledger, stretch, reach)
  if dated_levels.all(level => rises_only_in_the_middle(wide, level, depth)) { return wide }

  own = taper(ledger, stretch, 0, reach)
  proof points_rise_with_the_taper(own, ledger, stretch, 0, reach)
  if dated_levels.all(level => shares_every_rise(own, wide, level)) { wide } else { own }
}

fn rises_only_in_the_middle(points: [Point], level: Percent, depth: Int) -> Bool {
  claim result == every i in 1..points.size {
    not is_rise(points, level, i) or depth < i < points.size - depth
  }

  for i in 1..points.size {
    if not (depth < i < points.size - depth) and rises_at(points, level, i) { return false }
  }

  true
}

fn shares_every_rise(own: [Point], wide: [Point], level: Percent) -> Bool {
  proved require own.size == wide.size
  claim result == every i in 1..wide.size { not is_rise(wide, level, i) or is_rise(own, level, i) }

  for i in 1..wide.size {
    if rises_at(wide, level, i) and not rises_at(own, level, i) { return false }
  }

  true
}

fn taper(ledger: Ledger, stretch: Span, margin: Int, reach: Int) -> List<Point> {
  proved require 0 <= margin <= 12, 0 < reach <= 50
  claim result.size == stretch.length()
    and every i, point in result { point.year == stretch.from + i }
  claim every point in result { point.is_tapered(stretch, ledger, margin, reach) }

  (first, last) = (stretch.from - margin, stretch.to + margin)
  start = stretch.from - reach + 1

  // Sums of the weights' running totals, from which each year's tapered sum takes three lookups.
  var sums: List<Weights> = [Weights {}], total = Weights {}
  for i in 0..stretch.length() + 2 * reach - 1 {
    invariant sums.size == i + 1
    invariant every part: Part {
      total.get(part) == weight_between(ledger, first, last, start, start + i, part)
    }

    invariant every j, sum in sums {
      every part: Part {
        sum.get(part) == totals_before(ledger, first, last, start, start + j, part)
      }
    }

    sums.push(sums[i].plus(total))
    total = total.plus(weigh(ledger, first, last, start + i))
  }

  List.filled_by(stretch.length(), i => {
    proof three_lookups_give_the_taper(ledger, stretch, margin, reach, start, stretch.from + i)
    later = sums[i + 2 * reach].minus(sums[i + reach])
    earlier = sums[i + reach].minus(sums[i])
    Point { year: stretch.from + i, weights: later.minus(earlier).divided_by(reach) }
  })
}

pub fn Curve.at(self, year: Int) -> Point? {
  point = try @points.get(@points.partition_point(it => it.year < year))
  if point.year == year { point } else { none }
}

pub fn Curve.points_in(self, span: Span) -> [Point] {
  @points[
    @points.partition_point(it => it.year < span.from)..@points.partition_point(
      it => it.year <= span.to
    )
  ]
}

// The gaps that have evidence on both sides.
pub fn Curve.gaps(self) -> List<Span> {
  var gaps = List<Span>()
  for i in 1..@stretches.size {
    gaps.push(Span { from: @stretches[i - 1].to + 1, to: @stretches[i].from - 1 })
  }

  gaps
}

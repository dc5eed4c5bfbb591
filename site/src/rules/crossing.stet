// When the newer form's share rose past a level, if the evidence can say.
import ./curve { Point, are_in_order, are_never_negative }
import ./levels { Percent, end_level, excess, is_at_least, rises_in, start_level, weight_above }
import ./years { Bounds }

part proofs/crossing

pub type Crossing =
  | dated(Int)                  // The first year at or above the level.
  | in_gap(from: Int, to: Int)  // The gap's first and last years.
  | before_evidence(Int)        // The first year that has evidence.
  | not_reached(Int)            // The last year that has evidence.
  | no_evidence

// Whether this may be the first year at or above the level.
pub spec fn Crossing.allows(self, year: Int) -> Bool {
  match self {
    :dated(dated) => year == dated
    :in_gap(from, to) => from <= year <= to + 1
    :before_evidence(first) => year <= first
    :not_reached(last) => year > last
    :no_evidence => true
  }
}

// The ends of those years, where they have any.
pub spec fn Crossing.earliest(self) -> Int? {
  match self {
    :dated(year) | :in_gap(year, _) => year
    :not_reached(last) => last + 1
    :before_evidence(_) | :no_evidence => none
  }
}

pub spec fn Crossing.latest(self) -> Int? {
  match self {
    :dated(year) | :before_evidence(year) => year
    :in_gap(_, to) => to + 1
    :not_reached(_) | :no_evidence => none
  }
}

pub fn Crossing.year(self) -> Int? {
  claim every year: Int { (result == year) == (self == :dated(year)) }

  if self is :dated(year) { year } else { none }
}

pub fn Crossing.bounds(self) -> Bounds {
  claim every year: Int { result.has(year) == @allows(year) }
  claim result.low == @earliest() and result.high == @latest()

  match self {
    :dated(year) => Bounds { low: year, high: year }
    :in_gap(from, to) => Bounds { low: from, high: to + 1 }
    :before_evidence(year) => Bounds { high: year }
    :not_reached(year) => Bounds { low: year + 1 }
    :no_evidence => Bounds {}
  }
}

pub spec fn weight_before(points: [Point], level: Percent, split: Int) -> Int {
  points[..min(max(split, 0), points.size)].sum(it => weight_above(it, level))
}

// No other place leaves more weight below the level before it, and no earlier one leaves as much.
pub spec fn is_best_split(points: [Point], level: Percent, split: Int) -> Bool {
  every other in 0..=points.size {
    weight_before(points, level, split) + (if other < split { 1 } else { 0 })
      <= weight_before(points, level, other)
  }
}

// The years that it allows are exactly those that split the curve best.
spec fn Crossing.splits_best(self, points: [Point], level: Percent) -> Bool {
  (self == :no_evidence) == (points.size == 0) and every year: Int {
    @allows(year) == is_best_split(points, level, points.count(it => it.year < year))
  }
}

// A full rise runs from the curve's first point below 20% to its last at 80% or more.
pub spec fn is_full_rise(points: [Point], first: Int, last: Int) -> Bool {
  0 <= first < last < points.size
    and not is_at_least(points[first], 20)
    and is_at_least(points[last], 80)
    and (every i in 0..first { is_at_least(points[i], 20) })
    and (every i in last + 1..points.size { not is_at_least(points[i], 80) })
}

// The points that are split: those of the full rise, or all of them if there's none.
pub spec fn deciding(points: [Point]) -> [Point] {
  first = points.find_where(it => not is_at_least(it, 20)) else return points
  last = points.find_last_where(it => is_at_least(it, 80)) else return points
  if first < last { points[first..last + 1] } else { points }
}

pub spec fn Crossing.is_crossing_of(self, points: [Point], level: Percent) -> Bool {
  (self == :no_evidence) == (points.size == 0) and @splits_best(deciding(points), level)
}

// If the curve has a full rise, this is within it, and is dated or in a gap.
pub spec fn Crossing.is_in_any_full_rise(self, points: [Point]) -> Bool {
  every first in 0..points.size {
    every last in 0..points.size {
      not is_full_rise(points, first, last) or @is_between(points[first].year, points[last].year)
    }
  }
}

spec fn Crossing.is_between(self, first_year: Int, last_year: Int) -> Bool {
  match self {
    :dated(year) => first_year < year <= last_year
    :in_gap(from, to) => first_year < from and to < last_year
    else => false
  }
}

// The curve is below the level up to one year, and at or above it from the next year on.
spec fn is_clean_rise(points: [Point], level: Percent, split: Int) -> Bool {
  0 < split < points.size
    and points[split].year == points[split - 1].year + 1
    and every i, point in points { is_at_least(point, level) == (i >= split) }
}

// A curve can wobble across a level several times. This picks the place that leaves the most weight
// below the level before it, and above it afterward, as a monotone fit would.
fn best_split(points: [Point], level: Percent) -> Int {
  claim 0 <= result <= points.size and is_best_split(points, level, result)
  claim result == 0 or not is_at_least(points[result - 1], level)
  claim result == points.size or is_at_least(points[result], level)

  var best = 0, excess_since_best = 0
  for i, point in points {
    invariant 0 <= best <= i
      and excess_since_best == weight_before(points, level, i) - weight_before(points, level, best)
    invariant every other in 0..=i {
      weight_before(points, level, best) + (if other < best { 1 } else { 0 })
        <= weight_before(points, level, other)
    }

    excess_since_best += excess(point, level)
    if excess_since_best < 0 { (best, excess_since_best) = (i + 1, 0) }
  }

  best
}

pub fn crossing(points: [Point], level: Percent) -> Crossing {
  claim if result is :dated(year) { rises_in(points, level, year) }
  claim if are_in_order(points) { result.is_crossing_of(points, level) }
  claim if are_in_order(points) and result is :in_gap(from, to) {
    from <= to and every point in points { point.year < from or to < point.year }
  }

  // It doesn't decline without a reason: a clean rise between two neighboring years is dated.
  claim every split in 1..points.size {
    if are_never_negative(points) and is_clean_rise(points, level, split) {
      result == :dated(points[split].year)
    }
  }

  (first, last) = full_rise(points) else return best_crossing(points, level)
  proof a_full_rise_holds_a_clean_one(points, level, first, last)
  best_crossing(points[first..last + 1], level)
}

// Evidence from before a full rise, or after it, has no say in where its levels are passed.
fn full_rise(points: [Point]) -> (Int, Int)? {
  claim if result is some((first, last)) { is_full_rise(points, first, last) }
  claim every first in 0..points.size {
    every last in 0..points.size {
      not is_full_rise(points, first, last) or result == (first, last)
    }
  }

  first = try points.find_where(it => excess(it, start_level) < 0)
  last = try points.find_last_where(it => excess(it, end_level) >= 0)
  if first < last { (first, last) } else { none }
}

fn best_crossing(points: [Point], level: Percent) -> Crossing {
  claim if result is :dated(year) { rises_in(points, level, year) }
  claim if are_in_order(points) { result.splits_best(points, level) }
  claim every split in 1..points.size {
    if is_clean_rise(points, level, split) { result == :dated(points[split].year) }
  }

  if points.is_empty() { return :no_evidence }
  split = best_split(points, level)
  proof only_one_split_is_best(points, level, split)
  if split == 0 { return :before_evidence(points[0].year) }
  below = points[split - 1].year
  if split == points.size { return :not_reached(below) }
  above = points[split].year
  if above == below + 1 { :dated(above) } else { :in_gap(below + 1, above - 1) }
}

// When the newer form's share rose past a level, if the evidence can say.
import ./curve { Point, are_in_order, are_never_negative }
import ./full_rise { a_full_rise_holds_a_clean_one, deciding, full_rise, is_full_rise }
import ./levels { Percent, is_at_least, is_clean_rise, rises_in }
import ./split { best_split, is_best_split, only_one_split_is_best }
import ./years { Bounds }

part proofs/crossing

pub type Crossing =
  | dated(Int)                  // The first year at or above the level.
  | in_gap(from: Int, to: Int)  // The gap's first and last years.
  | before_evidence(Int)        // The first year that has evidence.
  | not_reached(Int)            // The last year that has evidence.
  | no_evidence

// Whether this may be the first year at or above the level.
pub spec fn Crossing.allows(self, year: Int) -> Bool {
  match self {
    :dated(dated) => year == dated
    :in_gap(from, to) => from <= year <= to + 1
    :before_evidence(first) => year <= first
    :not_reached(last) => year > last
    :no_evidence => true
  }
}

// The ends of those years, where they have any.
pub spec fn Crossing.earliest(self) -> Int? {
  match self {
    :dated(year) | :in_gap(year, _) => year
    :not_reached(last) => last + 1
    :before_evidence(_) | :no_evidence => none
  }
}

pub spec fn Crossing.latest(self) -> Int? {
  match self {
    :dated(year) | :before_evidence(year) => year
    :in_gap(_, to) => to + 1
    :not_reached(_) | :no_evidence => none
  }
}

pub fn Crossing.year(self) -> Int? {
  claim every year: Int { (result == year) == (self == :dated(year)) }

  if self is :dated(year) { year } else { none }
}

pub fn Crossing.bounds(self) -> Bounds {
  claim every year: Int { result.has(year) == @allows(year) }
  claim result.low == @earliest() and result.high == @latest()

  match self {
    :dated(year) => Bounds { low: year, high: year }
    :in_gap(from, to) => Bounds { low: from, high: to + 1 }
    :before_evidence(year) => Bounds { high: year }
    :not_reached(year) => Bounds { low: year + 1 }
    :no_evidence => Bounds {}
  }
}

pub fn crossing(points: [Point], level: Percent) -> Crossing {
  claim if result is :dated(year) { rises_in(points, level, year) }
  claim if are_in_order(points) { result.is_crossing_of(points, level) }
  claim if are_in_order(points) and result is :in_gap(from, to) {
    from <= to and every point in points { point.year < from or to < point.year }
  }

  // It doesn't decline without a reason: a clean rise between two neighboring years is dated.
  claim every split in 1..points.size {
    if are_never_negative(points) and is_clean_rise(points, level, split) {
      result == :dated(points[split].year)
    }
  }

  (first, last) = full_rise(points) else return best_crossing(points, level)
  proof a_full_rise_holds_a_clean_one(points, level, first, last)
  best_crossing(points[first..last + 1], level)
}

fn best_crossing(points: [Point], level: Percent) -> Crossing {
  claim if result is :dated(year) { rises_in(points, level, year) }
  claim if are_in_order(points) { result.splits_best(points, level) }
  claim every split in 1..points.size {
    if is_clean_rise(points, level, split) { result == :dated(points[split].year) }
  }

  if points.is_empty() { return :no_evidence }
  split = best_split(points, level)
  proof only_one_split_is_best(points, level, split)
  if split == 0 { return :before_evidence(points[0].year) }
  below = points[split - 1].year
  if split == points.size { return :not_reached(below) }
  above = points[split].year
  if above == below + 1 { :dated(above) } else { :in_gap(below + 1, above - 1) }
}

// Which crossing a curve has, for claims to refer to.

// The years that it allows are exactly those that split the curve best.
spec fn Crossing.splits_best(self, points: [Point], level: Percent) -> Bool {
  (self == :no_evidence) == (points.size == 0) and every year: Int {
    @allows(year) == is_best_split(points, level, points.count(it => it.year < year))
  }
}

pub spec fn Crossing.is_crossing_of(self, points: [Point], level: Percent) -> Bool {
  (self == :no_evidence) == (points.size == 0) and @splits_best(deciding(points), level)
}

// If the curve has a full rise, this is within it, and is dated or in a gap.
pub spec fn Crossing.is_in_any_full_rise(self, points: [Point]) -> Bool {
  every first in 0..points.size {
    every last in 0..points.size {
      not is_full_rise(points, first, last) or @is_between(points[first].year, points[last].year)
    }
  }
}

spec fn Crossing.is_between(self, first_year: Int, last_year: Int) -> Bool {
  match self {
    :dated(year) => first_year < year <= last_year
    :in_gap(from, to) => first_year < from and to < last_year
    else => false
  }
}

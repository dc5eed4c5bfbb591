// The part of a curve in which it goes all the way from below 20% to 80%.
import ./curve { Point, are_never_negative }
import ./levels { Percent, end_level, excess, is_at_least, is_clean_rise, start_level }

part proofs/full_rise

// Evidence from before a full rise, or after it, has no say in where its levels are passed.
pub fn full_rise(points: [Point]) -> (Int, Int)? {
  claim if result is some((first, last)) { is_full_rise(points, first, last) }
  claim every first in 0..points.size {
    every last in 0..points.size {
      not is_full_rise(points, first, last) or result == (first, last)
    }
  }

  first = try points.find_where(it => excess(it, start_level) < 0)
  last = try points.find_last_where(it => excess(it, end_level) >= 0)
  if first < last { (first, last) } else { none }
}

// What a full rise is, for claims to refer to.

// A full rise runs from the curve's first point below 20% to its last at 80% or more.
pub spec fn is_full_rise(points: [Point], first: Int, last: Int) -> Bool {
  0 <= first < last < points.size
    and not is_at_least(points[first], 20)
    and is_at_least(points[last], 80)
    and (every i in 0..first { is_at_least(points[i], 20) })
    and (every i in last + 1..points.size { not is_at_least(points[i], 80) })
}

// The points that are split: those of the full rise, or all of them if there's none.
pub spec fn deciding(points: [Point]) -> [Point] {
  first = points.find_where(it => not is_at_least(it, 20)) else return points
  last = points.find_last_where(it => is_at_least(it, 80)) else return points
  if first < last { points[first..last + 1] } else { points }
}

// Compares a curve's share with a level, such as half.
import ./curve { Point }

pub type Percent = Int where 0 <= it <= 100

// The change is timed from when one use in five is the newer form until four in five are.
pub const start_level = 20
pub const end_level = 80

pub const dated_levels: List<Percent> = [start_level, 50, end_level]

// How far a point is above the level, weighted by its evidence.
pub fn excess(point: Point, level: Percent) -> Int {
  claim result == weight_above(point, level)

  total = point.weights.older + point.weights.newer
  100 * point.weights.newer - level * total + total / 2_000
}

pub fn rises_at(points: [Point], level: Percent, i: Int) -> Bool {
  proved require 0 < i < points.size
  claim result == is_rise(points, level, i)

  excess(points[i - 1], level) < 0 and excess(points[i], level) >= 0
}

// What those mean, for claims to refer to.

// A share is taken to the nearest thousandth of a percent. Its last digits are only the ledger's
// rounding, which would otherwise decide when a share that stays exactly at a level got there.
pub spec fn is_at_least(point: Point, level: Percent) -> Bool { weight_above(point, level) >= 0 }

pub spec fn weight_above(point: Point, level: Percent) -> Int {
  surplus(point.weights.older, point.weights.newer, level)
}

pub spec fn surplus(older: Int, newer: Int, level: Percent) -> Int {
  100 * newer - level * (older + newer) + (older + newer) / 2_000
}

// Whether the curve has this year and the one before, and rises to the level between them.
pub spec fn rises_in(points: [Point], level: Percent, year: Int) -> Bool {
  any i in 1..points.size {
    points[i - 1].year == year - 1
      and points[i].year == year
      and not is_at_least(points[i - 1], level)
      and is_at_least(points[i], level)
  }
}

pub spec fn is_rise(points: [Point], level: Percent, i: Int) -> Bool {
  0 < i < points.size and not is_at_least(points[i - 1], level) and is_at_least(points[i], level)
}

// Even across a gap.
pub spec fn ever_rises(points: [Point], level: Percent) -> Bool {
  any i in 1..points.size { is_rise(points, level, i) }
}

// The curve is below the level up to one year, and at or above it from the next year on.
pub spec fn is_clean_rise(points: [Point], level: Percent, split: Int) -> Bool {
  0 < split < points.size
    and points[split].year == points[split - 1].year + 1
    and every i, point in points { is_at_least(point, level) == (i >= split) }
}

// The place that best divides a curve into years below a level, and then years above it.
import ./curve { Point, are_in_order }
import ./levels { Percent, excess, is_at_least, weight_above }

part proofs/split

// A curve can wobble across a level several times. This picks the place that leaves the most weight
// below the level before it, and above it afterward, as a monotone fit would.
pub fn best_split(points: [Point], level: Percent) -> Int {
  claim 0 <= result <= points.size and is_best_split(points, level, result)
  claim result == 0 or not is_at_least(points[result - 1], level)
  claim result == points.size or is_at_least(points[result], level)

  var best = 0, excess_since_best = 0
  for i, point in points {
    invariant 0 <= best <= i
      and excess_since_best == weight_before(points, level, i) - weight_before(points, level, best)
    invariant every other in 0..=i {
      weight_before(points, level, best) + (if other < best { 1 } else { 0 })
        <= weight_before(points, level, other)
    }

    excess_since_best += excess(point, level)
    if excess_since_best < 0 { (best, excess_since_best) = (i + 1, 0) }
  }

  best
}

// What a best split is, for claims to refer to.

pub spec fn weight_before(points: [Point], level: Percent, split: Int) -> Int {
  points[..min(max(split, 0), points.size)].sum(it => weight_above(it, level))
}

// No other place leaves more weight below the level before it, and no earlier one leaves as much.
pub spec fn is_best_split(points: [Point], level: Percent, split: Int) -> Bool {
  every other in 0..=points.size {
    weight_before(points, level, split) + (if other < split { 1 } else { 0 })
      <= weight_before(points, level, other)
  }
}

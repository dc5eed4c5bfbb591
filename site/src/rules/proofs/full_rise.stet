part of full_rise

pub proof fn a_full_rise_holds_a_clean_one(points: [Point], level: Percent, first: Int, last: Int) {
  require is_full_rise(points, first, last)

  claim every split in 1..points.size {
    if are_never_negative(points) and is_clean_rise(points, level, split) {
      first < split <= last and is_clean_rise(points[first..last + 1], level, split - first)
    }
  } by {
    if are_never_negative(points) and is_clean_rise(points, level, split) {
      // If it came sooner, the curve's very first point would be below 20% too.
      if split <= first {
        a_lower_level_is_reached_first(points[first], 20, level)
        a_lower_level_is_reached_first(points[0], level, 20)
      }

      // And if it came later, a point after the last would be at 80%.
      if last < split {
        a_lower_level_is_reached_first(points[last], level, 80)
        a_lower_level_is_reached_first(points[split], 80, level)
      }
    }
  }
}

proof fn a_lower_level_is_reached_first(point: Point, low: Percent, high: Percent) {
  require point.weights.older >= 0, point.weights.newer >= 0

  claim if low <= high and is_at_least(point, high) { is_at_least(point, low) }
}

part of crossing

proof fn points_before_a_year(points: [Point], year: Int) {
  require are_in_order(points)

  claim every i, point in points {
    (point.year < year) == (i < points.count(it => it.year < year))
  }

  if points.size > 0 { points_before_a_year(points[..points.size - 1], year) }
}

proof fn only_one_split_is_best(points: [Point], level: Percent, split: Int) {
  require 0 <= split <= points.size, is_best_split(points, level, split)

  claim every year: Int {
    if are_in_order(points) {
      is_best_split(points, level, points.count(it => it.year < year))
        == ((split == 0 or points[split - 1].year < year)
          and (split == points.size or year <= points[split].year))
    }
  } by {
    if are_in_order(points) { points_before_a_year(points, year) }
  }
}

proof fn a_full_rise_holds_a_clean_one(points: [Point], level: Percent, first: Int, last: Int) {
  require is_full_rise(points, first, last)

  claim every split in 1..points.size {
    if are_never_negative(points) and is_clean_rise(points, level, split) {
      first < split <= last and is_clean_rise(points[first..last + 1], level, split - first)
    }
  } by {
    if are_never_negative(points) and is_clean_rise(points, level, split) {
      // If it came sooner, the curve's very first point would be below 20% too.
      if split <= first {
        a_lower_level_is_reached_first(points[first], 20, level)
        a_lower_level_is_reached_first(points[0], level, 20)
      }

      // And if it came later, a point after the last would be at 80%.
      if last < split {
        a_lower_level_is_reached_first(points[last], level, 80)
        a_lower_level_is_reached_first(points[split], 80, level)
      }
    }
  }
}

proof fn a_lower_level_is_reached_first(point: Point, low: Percent, high: Percent) {
  require point.tally.older >= 0, point.tally.newer >= 0

  claim if low <= high and is_at_least(point, high) { is_at_least(point, low) }
}

// The harm of a wrong bound, said without the rule: if the share really passed the level in some
// year and stayed there, then that year is allowed, however few of the years were seen.
pub proof fn the_true_year_is_never_ruled_out(points: [Point], level: Percent, year: Int) {
  require are_in_order(points),
    are_never_negative(points),
    every point in points { is_at_least(point, level) == (point.year >= year) }

  claim if crossing(points, level) returns found { found.allows(year) }
}

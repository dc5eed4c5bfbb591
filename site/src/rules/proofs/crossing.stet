part of crossing

proof fn points_before_a_year(points: [Point], year: Int) {
  require are_in_order(points)

  claim every i, point in points {
    (point.year < year) == (i < points.count(it => it.year < year))
  }

  if points.size > 0 { points_before_a_year(points[..points.size - 1], year) }
}

proof fn only_one_split_is_best(points: [Point], level: Percent, split: Int) {
  require 0 <= split <= points.size, is_best_split(points, level, split)

  claim every year: Int {
    if are_in_order(points) {
      is_best_split(points, level, points.count(it => it.year < year))
        == ((split == 0 or points[split - 1].year < year)
          and (split == points.size or year <= points[split].year))
    }
  } by {
    if are_in_order(points) { points_before_a_year(points, year) }
  }
}

// The harm of a wrong bound, said without the rule: if the share really passed the level in some
// year and stayed there, then that year is allowed, however few of the years were seen.
pub proof fn the_true_year_is_never_ruled_out(points: [Point], level: Percent, year: Int) {
  require are_in_order(points),
    every point in points { is_at_least(point, level) == (point.year >= year) }

  claim if crossing(points, level) returns found { found.allows(year) }
}

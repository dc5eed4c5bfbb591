part of crossing

// The harm of a wrong bound, said without the rule: if the share really passed the level in some
// year and stayed there, then that year is allowed, however few of the years were seen.
pub proof fn the_true_year_is_never_ruled_out(points: [Point], level: Percent, year: Int) {
  require are_in_order(points),
    are_never_negative(points),
    every point in points { is_at_least(point, level) == (point.year >= year) }

  claim if crossing(points, level) returns found { found.allows(year) }
}

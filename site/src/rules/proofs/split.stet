part of split

proof fn points_before_a_year(points: [Point], year: Int) {
  require are_in_order(points)

  claim every i, point in points {
    (point.year < year) == (i < points.count(it => it.year < year))
  }

  if points.size > 0 { points_before_a_year(points[..points.size - 1], year) }
}

pub proof fn only_one_split_is_best(points: [Point], level: Percent, split: Int) {
  require 0 <= split <= points.size, is_best_split(points, level, split)

  claim every year: Int {
    if are_in_order(points) {
      is_best_split(points, level, points.count(it => it.year < year))
        == ((split == 0 or points[split - 1].year < year)
          and (split == points.size or year <= points[split].year))
    }
  } by {
    if are_in_order(points) { points_before_a_year(points, year) }
  }
}

// Which years the band allows for a turning point.
import ./curve { Point }
import ./years { Bounds }

// The years around a turning point in which the band still allows an even split.
pub fn plausible_years(points: [Point], turning_year: Int) -> Bounds {
  surely_below = points.last_where(it => it.year < turning_year and it.band().1 < 0.5)
  surely_above = points.first_where(it => it.year >= turning_year and it.band().0 > 0.5)
  Bounds { low: surely_below.map(it => it.year + 1), high: surely_above?.year }
}

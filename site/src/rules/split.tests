import ./helpers { Sketch, points_of, sketched, with_shares, yearly }
import ./levels { end_level, start_level }

test "no other split leaves more weight below the level before it" (
  percents: List<Percent>,
  level: Percent,
) {
  points = with_shares(percents)
  best = points[..best_split(points, level)].sum(it => excess(it, level))
  for split in 0..=points.size { expect best <= points[..split].sum(it => excess(it, level)) }
}

test "a rise starts before it turns, and turns before it ends" (sketches: List<Sketch>) {
  points = points_of(sketched(sketches) + yearly(:older, "1420-1425") + yearly(:newer, "1460-1465"))
  expect best_split(points, start_level) <= best_split(points, 50) <= best_split(points, end_level)
}

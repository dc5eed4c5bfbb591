import ../rules/helpers { span }
import ../rules/crowds { Weights }
import ../rules/votes { whole }

fn point(year: Int, percent: Int) -> Point {
  Point {
    year,
    weights: Weights {
      older: 100 - percent,
      newer: percent,
      writers: 10 * whole,
      squared: 10 * whole,
    },
  }
}

fn broken_curve() -> Curve {
  Curve {
    stretches: [span("1400-1401"), span("1448-1449")],
    points: [point(1400, 0), point(1401, 30), point(1448, 70), point(1449, 100)],
  }
}

const half_century = Viewport { from: 1400.0, to: 1450.0 }

test "the line is broken at a gap" {
  expect line(broken_curve(), half_century) == "M1.00,100.00 3.00,70.00M97.00,30.00 99.00,0.00"
}

test "the band and the area leave out a stretch that's out of view" {
  early = Viewport { from: 1400.0, to: 1410.0 }
  expect band(broken_curve(), early) == "M5.00,72.25 15.00,39.68 15.00,89.22 5.00,100.00Z"
  expect area(broken_curve(), early, :newer) == "M5.00,100.00 5.00,100.00 15.00,70.00 15.00,100.00Z"
  expect area(broken_curve(), early, :older) == "M5.00,0.00 5.00,100.00 15.00,70.00 15.00,0.00Z"
}

test "a stretch of a single year is drawn across that year" {
  lone = Curve { stretches: [span("1410")], points: [point(1410, 30)] }
  expect line(lone, half_century) == "M20.00,70.00 22.00,70.00"
  expect band(lone, half_century) == "M20.00,39.68 22.00,39.68 22.00,89.22 20.00,89.22Z"
  expect area(lone, half_century, :newer) == "M20.00,100.00 20.00,70.00 22.00,70.00 22.00,100.00Z"
}

type Length = Int where 1 <= it <= 4

test "every stretch in view is drawn at least a year wide" (lengths: List<Length>) {
  stretches =
    List.filled_by(min(lengths.size, 10), i => span("{1400 + 5 * i}-{1399 + 5 * i + lengths[i]}"))
  points = stretches.flat_map(it => List.filled_by(it.length(), i => point(it.from + i, 30)))
  curve = Curve { stretches, points }
  path =
    each(line(curve, half_century), band(curve, half_century), area(curve, half_century, :older))
  drawn = path.split('M').list()[1..]
  expect drawn.size == stretches.size
  for piece in drawn {
    across = piece.split(' ').map(it => it.cut('.').0.to_int() else panic("it's a number"))
    expect (across.max() else 0) - (across.min() else 0) >= 2
  }
}

import ./analysis { Series }
import ./helpers { Sketch, crowd, plain_thin_runs, quote, sketched, span, yearly }
import ./quotation { Quotation }
import ./votes { Method }

fn curve_of(quotations: [Quotation], smoothing: Smoothing = :medium) -> Curve {
  Series(quotations, Method {}, smoothing).curve
}

fn share_at(curve: Curve, year: Int) -> F64 { (curve.at(year) else panic("a gap")).share() }

test "with no quotations there's no curve" {
  expect curve_of([]) == Curve { stretches: [], points: [] }
}

test "twenty-five years with one writer are a gap, and twenty-three with none aren't" {
  early = yearly(:older, "1300-1399")
  expect curve_of(early + yearly(:newer, "1423-1500")).gaps() == []
  expect curve_of(early + yearly(:newer, "1424-1500")).gaps() == [span("1399-1424")]
}

test "neither a prolific writer nor a few vague dates can fill a gap" {
  around = yearly(:older, "1300-1399") + yearly(:newer, "1450-1500")
  prolific = List.filled_by(200, i => quote("Jón", :newer, "{1400 + i % 50}"))
  vague = List.filled_by(5, i => quote("Scribe {i}", :newer, "1300-1500"))
  expect curve_of(around + prolific).at(1425) is none
  expect curve_of(around + vague).at(1425) is none
}

test "exactly two votes in every 25 years are enough for a curve" {
  early = crowd(6, :older, "1225-1299") + crowd(6, :older, "1300-1374")
  late = crowd(6, :newer, "1375-1449") + crowd(6, :newer, "1450-1524")
  series = Series(early + late, Method {}, :medium)
  expect series.curve.stretches == [span("1249-1500")] and series.turning == :dated(1375)
  expect curve_of(early[1..] + late).stretches == [span("1324-1500")]
}

test "nearer years count for more" {
  // In 1399 the older form has the weights 30, 29 … 1, and the newer 29, 28 … 1.
  curve = curve_of(yearly(:older, "1300-1399") + yearly(:newer, "1400-1499"))
  expect share_at(curve, 1399).is_near(435.0 / 900.0, 0.000_001)
  expect share_at(curve, 1370) == 0.0 and share_at(curve, 1371) > 0.0
  expect curve.at(1399)?.writers() == 30.0
}

test "each smoothing reaches as far as its label says" {
  (smoothing, years) = each((Smoothing.light, 15), (Smoothing.medium, 30), (Smoothing.heavy, 50))
  curve = curve_of(yearly(:older, "1300-1399") + yearly(:newer, "1400-1499"), smoothing: smoothing)
  expect smoothing.label == "±{years} years"
  expect share_at(curve, 1400 - years) == 0.0 and share_at(curve, 1401 - years) > 0.0
}

test "smoothing doesn't reach across a gap" {
  curve = curve_of(yearly(:older, "1300-1399") + yearly(:newer, "1426-1499"), smoothing: :heavy)
  expect curve.points.all(it => it.share() == if it.year < 1400 { 0.0 } else { 1.0 })
}

test "the band is Wilson's interval for the number of writers" {
  // Tables give 0.108 to 0.603 for 3 out of 10.
  point = Point {
    year: 1400,
    tally: Tally { older: 700 * whole, newer: 300 * whole, writers: 10 * whole },
  }

  (low, high) = point.band()
  expect (low.to_fixed(3), high.to_fixed(3)) == ("0.108", "0.603")
}

fn plain_tally(ledger: Ledger, stretch: Span, margin: Int, year: Int, reach: Int) -> Tally {
  var sum = Tally {}
  for other in stretch.from - margin..=stretch.to + margin {
    for _ in 0..reach - (other - year).abs() { sum = sum.plus(ledger.between(other, other)) }
  }

  sum.divided_by(reach)
}

// Each level, with each year in which the share rises to it.
fn plain_rises(ledger: Ledger, stretch: Span, margin: Int, reach: Int) -> List<(Int, Int)> {
  var rises = List<(Int, Int)>(), before = 100.0
  for year in stretch.from..=stretch.to {
    share = 100.0 * Point { year, tally: plain_tally(ledger, stretch, margin, year, reach) }.share()
    for level in [20, 50, 80] {
      if before < F64(level) - 0.000_5 <= share { rises.push((level, year)) }
    }

    before = share
  }

  rises
}

test "the curve matches a slow, plain version" (
  sketches: List<Sketch>,
  method: Method,
  smoothing: Smoothing,
) {
  quotations = sketched(sketches) + yearly(:older, "1430-1440")
  Series { ledger, curve, .. } = Series(quotations, method, smoothing)
  thin = plain_thin_runs(quotations, method.late_copies, 1356, 1650)
  for year in 1380..1650 {
    expect (curve.at(year) is none) == thin[year - 1380..year - 1355].has(true)
  }

  for stretch in curve.stretches {
    expect curve.points_in(stretch).size == stretch.length()
    own_rises = plain_rises(ledger, stretch, 0, smoothing.reach)
    is_harmless = plain_rises(ledger, stretch, 12, smoothing.reach).all(it => own_rises.has(it))
    margin = if is_harmless { 12 } else { 0 }
    for point in curve.points_in(stretch) {
      expect point.tally == plain_tally(ledger, stretch, margin, point.year, smoothing.reach)
      (low, high) = point.band()
      expect low - 0.000_001 <= point.share() <= high + 0.000_001
    }
  }
}

import ./analysis { Series }
import ./helpers {
  Few, Offset, Sketch, crowd, plain_thin_runs, quote, sketched, span, turning_in, yearly,
}
import ./quotation { Form, Quotation }
import ./votes { Method, whole }

fn curve_of(quotations: [Quotation], smoothing: Smoothing = :medium) -> Curve {
  Series(quotations, Method {}, smoothing).curve
}

fn share_at(curve: Curve, year: Int) -> F64 { (curve.at(year) else panic("a gap")).share() }

test "with no quotations there's no curve" {
  expect curve_of([]) == Curve { stretches: [], points: [] }
}

test "twenty-five years with one writer are a gap, and twenty-three with none aren't" {
  early = yearly(:older, "1300-1399")
  expect curve_of(early + yearly(:newer, "1423-1500")).gaps() == []
  expect curve_of(early + yearly(:newer, "1424-1500")).gaps() == [span("1399-1424")]
}

test "neither a prolific writer nor a few vague dates can fill a gap" {
  around = yearly(:older, "1300-1399") + yearly(:newer, "1450-1500")
  prolific = List.filled_by(200, i => quote("Jón", :newer, "{1400 + i % 50}"))
  vague = List.filled_by(5, i => quote("Scribe {i}", :newer, "1300-1500"))
  expect curve_of(around + prolific).at(1425) is none
  expect curve_of(around + vague).at(1425) is none
}

test "exactly two votes in every 25 years are enough for a curve" {
  early = crowd(6, :older, "1225-1299") + crowd(6, :older, "1300-1374")
  late = crowd(6, :newer, "1375-1449") + crowd(6, :newer, "1450-1524")
  series = Series(early + late, Method {}, :medium)
  expect series.curve.stretches == [span("1249-1500")] and series.turning.crossing == :dated(1375)
  expect curve_of(early[1..] + late).stretches == [span("1324-1500")]
}

test "nearer years count for more" {
  // In 1399 the older form has the weights 30, 29 … 1, and the newer 29, 28 … 1.
  curve = curve_of(turning_in(1400))
  expect share_at(curve, 1399).is_near(435.0 / 900.0, 0.000_001)
  expect share_at(curve, 1370) == 0.0 and share_at(curve, 1371) > 0.0
  expect curve.at(1399)?.weights.sample() == 30.0
}

test "each smoothing reaches as far as its label says" {
  (smoothing, years) = each((Smoothing.light, 15), (Smoothing.medium, 30), (Smoothing.heavy, 50))
  curve = curve_of(turning_in(1400), smoothing: smoothing)
  expect smoothing.label == "±{years} years"
  expect share_at(curve, 1400 - years) == 0.0 and share_at(curve, 1401 - years) > 0.0
}

test "smoothing doesn't reach across a gap" {
  curve = curve_of(yearly(:older, "1300-1399") + yearly(:newer, "1426-1499"), smoothing: :heavy)
  expect curve.points.all(it => it.share() == if it.year < 1400 { 0.0 } else { 1.0 })
}

test "the band is Wilson's interval for the number of writers" {
  // Tables give 0.108 to 0.603 for 3 out of 10.
  point = Point {
    year: 1400,
    weights: Weights { older: 700, newer: 300, writers: 10 * whole, squared: 10 * whole },
  }

  (low, high) = point.band()
  expect (low.to_fixed(3), high.to_fixed(3)) == ("0.108", "0.603")
}

// The rest is a slow, plain version of README.md's rules, in fractions of a vote.

data Votes { older: F64 = 0.0, newer: F64 = 0.0, writers: F64 = 0.0 }

// Item i is the year i's.
fn plain_votes(quotations: [Quotation], method: Method) -> List<Votes> {
  kept = quotations.filter(it => it.is_counted(method.late_copies))
  var years = List.filled(last_year + 1, Votes {})
  for quotation in kept {
    date = quotation.date(method.late_copies)
    part = 1.0 / F64(date.length())
    vote = part / F64(kept.count(it => it.writer == quotation.writer))
    weight = if method.weighting == :by_writer { vote } else { part }
    for edit votes in years[date.from..date.to + 1] {
      votes.writers += vote
      if quotation.form == :older { votes.older += weight } else { votes.newer += weight }
    }
  }

  years
}

data PlainPoint { year: Int, share: F64, sample: F64 }

fn plain_points(votes: [Votes], stretch: Span, margin: Int, reach: Int) -> List<PlainPoint> {
  (first, last) = (stretch.from - margin, stretch.to + margin)
  crowds = List.filled_by(last - first + 1, i => {
    var held = 0.0
    for year in max(first + i - 12, first)..=min(first + i + 12, last) {
      held += votes[year].writers
    }

    max(held, 2.0)
  })

  List.filled_by(stretch.length(), i => {
    year = stretch.from + i
    var older = 0.0, newer = 0.0, a = 0.0, b = 0.0
    for other in max(year - reach, first)..=min(year + reach, last) {
      (nearness, size) = (1.0 - F64((other - year).abs()) / F64(reach), crowds[other - first])
      older += nearness * votes[other].older / size
      newer += nearness * votes[other].newer / size
      a += nearness * votes[other].writers / size
      b += nearness * votes[other].writers / (size * size)
    }

    PlainPoint { year, share: newer / (older + newer), sample: a * a / b }
  })
}

// Each level, with each year in which the share rises to it.
fn plain_rises(points: [PlainPoint]) -> List<(Int, Int)> {
  var rises = List<(Int, Int)>(), before = 100.0
  for point in points {
    for level in [20, 50, 80] {
      if before < F64(level) - 0.000_5 <= 100.0 * point.share { rises.push((level, point.year)) }
    }

    before = 100.0 * point.share
  }

  rises
}

// The page rounds, but by far less than the thousandth of a percent to which shares are compared.
fn expect_plain_points(quotations: [Quotation], method: Method, smoothing: Smoothing) {
  curve = Series(quotations, method, smoothing).curve
  votes = plain_votes(quotations, method)
  for stretch in curve.stretches {
    wide = plain_points(votes, stretch, 12, smoothing.reach)
    own = plain_points(votes, stretch, 0, smoothing.reach)
    own_rises = plain_rises(own)
    plain = if plain_rises(wide).all(it => own_rises.has(it)) { wide } else { own }
    expect curve.points_in(stretch).map(it => it.year) == plain.map(it => it.year)
    for i, point in curve.points_in(stretch) {
      expect point.share().is_near(plain[i].share, 0.000_001)
      expect (point.weights.sample() / plain[i].sample).is_near(1.0, 0.000_1)
      (low, high) = point.band()
      expect low - 0.000_001 <= point.share() <= high + 0.000_001
    }
  }
}

test "the curve matches a slow, plain version" (
  sketches: List<Sketch>,
  burst: (Few, Form, Offset),
  method: Method,
  smoothing: Smoothing,
) {
  (size, form, offset) = burst
  quotations =
    sketched(sketches) + yearly(:older, "1430-1440") + crowd(size * size, form, "{1400 + offset}")
  curve = Series(quotations, method, smoothing).curve
  thin = plain_thin_runs(quotations, method.late_copies, 1356, 1650)
  for year in 1380..1650 {
    expect (curve.at(year) is none) == thin[year - 1380..year - 1355].has(true)
  }

  expect_plain_points(quotations, method, smoothing)
}

test "the largest crowd doesn't round away the few writers beside it" {
  thin = crowd(9, :older, "1340-1450") + crowd(4, :newer, "1347-1449")
  quotations = thin + crowd(1_987, :newer, "1400")
  expect_plain_points(quotations, Method {}, each(Smoothing.all))
}

// The claims say nothing of a call that panics, and no sheet makes much larger weights.
test "the most quotations, in the smallest crowd, overflow nothing" {
  pair = crowd(2, :newer, "1400").flat_map(it => List.filled(4_950, it))
  quotations = crowd(each(0, 100), :older, "851-2100") + pair
  series = Series(quotations, Method { weighting: :by_quotation }, :heavy)
  expect series.curve.at(1400)?.share().is_near(1.0, 0.001) == true
}

test "a stretch that takes in none of a gap has none of it in its crowds" {
  // Jón's quotations would drag the change out of the gap, so the stretch before it takes in none.
  around = turning_in(1397, years: "1300-1399") + yearly(:newer, "1450-1499")
  method = Method { weighting: :by_quotation }
  (near, far) =
    (List.filled(50, quote("Jón", :newer, "1405")), List.filled(50, quote("Jón", :newer, "1411")))
  first = Series(around + near, method, :medium).curve
  second = Series(around + far, method, :medium).curve
  expect first.points_in(span("1300-1399")) == second.points_in(span("1300-1399"))
  expect_plain_points(around + near, method, :medium)
}

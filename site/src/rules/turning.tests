import ./analysis { Series }
import ./crowds { Weights }
import ./curve { Smoothing }
import ./helpers {
  crowd, crowded, mixed, points_of, quote, turning_in, unmixed, with_shares, yearly,
}
import ./quotation { Form, Quotation }
import ./votes { Method }

test "the turning point is the first year at half or more" {
  expect turning_point(with_shares([10, 49, 50, 90])).crossing == :dated(1402)
}

test "a share that stays at exactly half turns when it gets there, however the votes round" {
  last = each(1490..1530)
  undecided =
    crowd(12, :older, "1400-{last}").flat_map(it => [it, Quotation { ..it, form: :newer }])
  expect turning_point(points_of(undecided))
    is Turning { crossing: :before_evidence(_), is_mixed: false }

  // The taper last takes in 1399 in 1428.
  history = yearly(:older, "1350-1399") + undecided + yearly(:newer, "{last + 1}-{last + 50}")
  expect turning_point(points_of(history)).crossing == :dated(1429)
}

test "writers who use both forms equally get no turning point, however loosely they're dated" {
  undecided = crowd(33, :older, "1000-1386").flat_map(it => [it, Quotation { ..it, form: :newer }])
  expect turning_point(points_of(undecided, smoothing: :light))
    is Turning { crossing: :before_evidence(_), is_mixed: false }
}

test "a thousandth of a percent short of half isn't half" {
  short = Point { year: 1400, weights: Weights { older: 50_001, newer: 49_999 } }
  expect turning_point([short]) == unmixed(:not_reached(1400))
}

test "a brief early spike, or a late dip, isn't the turning point" {
  expect turning_point(with_shares([10, 60, 10, 20, 70, 90, 40, 90])).crossing == :dated(1404)
}

type WritersAYear = Int where 1 <= it <= 20

test "however the writers multiply or dwindle at a clean change, it's dated within seven years" (
  before: WritersAYear,
  after: WritersAYear,
  method: Method,
  smoothing: Smoothing,
) {
  quotations = crowded(before, :older, "1340-1399") + crowded(after, :newer, "1400-1459")
  expect Series(quotations, method, smoothing).turning.crossing is :dated(year)
    and (year - 1400).abs() <= 7
}

test "a change outside the evidence isn't dated" {
  expect turning_point([]).crossing == :no_evidence
  expect turning_point(with_shares([60, 80])) == unmixed(:before_evidence(1400))
  expect turning_point(with_shares([60, 40, 20])) == unmixed(:not_reached(1402))
}

test "a curve that rises to half, even across a gap, is mixed if it's best split at an end" {
  expect turning_point(with_shares([10, 55, 20])) == mixed(:not_reached(1402))
  expect turning_point(with_shares([90, 40, 50])) == mixed(:before_evidence(1400))
  apart = with_shares([90, 40, 90]).map(it => Point { ..it, year: 1400 + 50 * (it.year - 1400) })
  expect turning_point(apart) == mixed(:before_evidence(1400))
}

test "a turning point in a gap isn't dated, however heavy the smoothing or the later evidence" {
  later = yearly(:newer, "1430-1499")
    .flat_map(it => List.filled_by(20, i => Quotation { ..it, writer: "{it.writer} {i}" }))
  points = points_of(yearly(:older, "1300-1399") + later, smoothing: each(Smoothing.all))
  expect turning_point(points).crossing == :in_gap(1399, 1429)
}

test "quotations just inside a gap don't drag its turning point out, to be dated" {
  before = crowd(2, :older, "1377") + [quote("Ari", :older, "1399")]
  inside = [quote("Ari", :newer, "1401"), quote("Björn", :newer, "1401")]
  expect turning_point(points_of(before + inside[..] + yearly(:newer, "1450-1499"))).crossing
    == :in_gap(1400, 1450)
}

test "a prolific writer in a gap doesn't drag its turning point out, even with a vote for each row" {
  around = yearly(:older, "1300-1399") + yearly(:newer, "1450-1499")
  (form, date, gap) = each(
    (Form.newer, "1405", Crossing.in_gap(1400, 1450)),
    (Form.older, "1445", Crossing.in_gap(1399, 1449)),
  )
  quotations = around + List.filled(200, quote("Jón", form, date))
  expect Series(quotations, Method { weighting: :by_quotation }, :medium).turning.crossing == gap
}

type GapYear = Int where 1400 <= it <= 1449

test "where the older form ends at a gap and the newer starts after it, nothing in it gives a date" (
  inside: List<(Form, GapYear)>,
  method: Method,
  smoothing: Smoothing,
) {
  // They're all one writer's, so they can't close the gap.
  prolific = inside.flat_map(((form, year)) => List.filled(20, quote("Jón", form, "{year}")))
  quotations = yearly(:older, "1350-1399") + prolific + yearly(:newer, "1450-1499")
  points = Series(quotations, method, smoothing).curve.points
  found = crossing(points, each(20, 50, 80))

  // With a vote for each quotation, he can keep the share on one side of a level throughout.
  expect found.year() is none
  if method.weighting == :by_writer { expect found is :in_gap(_, _) }
}

test "a gap elsewhere doesn't stop the dating" {
  points = points_of(yearly(:older, "1200-1250") + turning_in(1400))
  expect turning_point(points).crossing == :dated(1400)
}

test "one writer who changes forms isn't evidence of a change" {
  diary = List.filled_by(100, i => quote("Jón", if i < 50 { :older } else { :newer }, "{1400 + i}"))
  expect turning_point(points_of(diary)).crossing == :no_evidence
}

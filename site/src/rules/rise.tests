import ./helpers { with_shares }
import ./levels { Percent }
import ./turning { turning_point }

test "a rise is timed from a fifth to four fifths" {
  expect Rise(with_shares([0, 19, 20, 50, 79, 80, 100])).years() == Bounds { low: 3, high: 3 }
}

test "a rise that isn't seen whole has only bounds" {
  expect Rise(with_shares([0, 20, 50, 70])).years() == Bounds { low: 3 }
  expect Rise(with_shares([30, 50, 80])).years() == Bounds { low: 2 }
  expect Rise(with_shares([40, 50, 40])).years() == Bounds {}
  expect Rise { start: :dated(1380), end: :in_gap(1400, 1449) }.years()
    == Bounds { low: 20, high: 70 }
  expect Rise { start: :in_gap(1400, 1449), end: :in_gap(1400, 1449) }.years()
    == Bounds { high: 50 }
}

test "a rise's start, turning point and end come in that order, with a full rise or without" (
  percents: List<Percent>,
) {
  points = with_shares(percents)
  rise = Rise(points)
  years = [rise.start, turning_point(points).crossing, rise.end].map(it => it.bounds().low else 0)
  expect years[0] <= years[1] <= years[2]
}

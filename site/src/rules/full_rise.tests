import ./helpers { with_shares }
import ./rise { Rise }
import ./turning { turning_point }

test "a full rise is split by itself, whatever comes before it or after it" {
  points = with_shares([90, 90, 90, 90, 19, 30, 60, 80, 10, 10, 10, 10])
  expect turning_point(points).crossing == :dated(1406)
  expect Rise(points) == Rise { start: :dated(1405), end: :dated(1407) }
}

test "a rise from just 20%, or to just under 80%, isn't full" {
  expect Rise(with_shares([90, 90, 90, 20, 80])).start == :before_evidence(1400)
  expect Rise(with_shares([19, 79, 10, 10, 10])).end == :not_reached(1404)
}

// The duration: how long a curve took to rise from 20% to 80%.
import ./crossing { Crossing, crossing }
import ./curve { Point, are_in_order, are_never_negative }
import ./levels { end_level, rises_in, start_level }
import ./years { Bounds }

pub data Rise { start: Crossing, end: Crossing }

pub fn Rise.new(points: [Point]) -> Rise {
  claim if result.start is :dated(year) { rises_in(points, 20, year) }
  claim if result.end is :dated(year) { rises_in(points, 80, year) }
  claim if are_in_order(points) {
    result.start.is_crossing_of(points, 20) and result.end.is_crossing_of(points, 80)
  }

  claim if are_in_order(points) and are_never_negative(points) {
    result.start.is_in_any_full_rise(points) and result.end.is_in_any_full_rise(points)
  }

  Rise { start: crossing(points, start_level), end: crossing(points, end_level) }
}

// How many years it took. That's exact only if both ends are dated.
pub fn Rise.years(self) -> Bounds {
  // Whichever years it really began and ended in, its length is within the bounds.
  claim every began: Int {
    every ended: Int {
      if @start.allows(began) and @end.allows(ended) { result.has(ended - began) }
    }
  }

  claim result.low == @shortest() and result.high == @longest()

  // If neither end was seen, the two forms may simply have lived side by side.
  if @start is :before_evidence(_) and @end is :not_reached(_) { return Bounds {} }
  (start, end) = (@start.bounds(), @end.bounds())
  Bounds { low: years_between(start.high, end.low), high: years_between(start.low, end.high) }
}

// The bounds are as tight as the two ends allow, so they're equal if both ends are dated.
pub spec fn Rise.shortest(self) -> Int? {
  if @start is :before_evidence(_) and @end is :not_reached(_) { return none }
  distance(@start.latest(), @end.earliest())
}

pub spec fn Rise.longest(self) -> Int? { distance(@start.earliest(), @end.latest()) }

spec fn distance(earlier: Int?, later: Int?) -> Int? {
  if earlier is some(from) and later is some(to) and from <= to { to - from } else { none }
}

// This is none unless `later` is known to be later.
fn years_between(earlier: Int?, later: Int?) -> Int? {
  years = (try later) - (try earlier)
  if years >= 0 { years } else { none }
}

// The turning point: where a curve rises to half.
import ./crossing { Crossing, crossing }
import ./curve { Point, are_in_order, are_never_negative }
import ./levels { ever_rises, rises_at }

// It's mixed if the curve does rise to half, but is still best split at an end of the evidence. A
// rule that doesn't ask about that goes by the end, as it would for any other curve.
pub data Turning { crossing: Crossing, is_mixed: Bool = false }
  where not is_mixed or crossing is :before_evidence(_) | :not_reached(_)

pub fn Turning.year(self) -> Int? { @crossing.year() }

pub fn turning_point(points: [Point]) -> Turning {
  claim if are_in_order(points) and are_never_negative(points) {
    result.crossing.is_in_any_full_rise(points)
  }

  // This is what the page words as showing no overtaking.
  claim if result.crossing is :before_evidence(_) | :not_reached(_) and not result.is_mixed {
    not ever_rises(points, 50)
  }

  claim if result.is_mixed { ever_rises(points, 50) }

  found = crossing(points, 50)
  is_at_an_end = found is :before_evidence(_) | :not_reached(_)
  Turning { crossing: found, is_mixed: is_at_an_end and rises_to_half(points) }
}

fn rises_to_half(points: [Point]) -> Bool {
  claim result == ever_rises(points, 50)

  for i in 1..points.size {
    if rises_at(points, 50, i) { return true }
  }

  false
}

// Which region changed first.
import ./crossing { Crossing }

pub data Turn { region: Text, turning: Crossing }

pub type Lead =
  | led(region: Text, years: Int)  // It turned at least this long before every other.
  | unclear
  | too_few_regions

pub fn Lead.region(self) -> Text? {
  if self is :led(region, _) { region } else { none }
}

// A region leads only if the latest that it can have turned is before the earliest that any other
// can have. So a gap in one region's evidence can't hand the lead to another. A region with no
// curve at all isn't compared.
pub fn lead(turns: [Turn]) -> Lead {
  claim if result is :led(region, years) {
    years > 0 and any leader in turns {
      leader.region == region and every other in turns {
        other == leader
          or other.turning == :no_evidence
          or is_ahead(leader.turning, other.turning, years)
      }
    }
  }

  compared = turns.filter(it => it.turning != :no_evidence)
  if compared.size < 2 { return :too_few_regions }
  for i, turn in compared {
    if head_start(compared, i) is some(years) { return :led(turn.region, years) }
  }

  :unclear
}

fn head_start(turns: [Turn], index: Int) -> Int? {
  claim if result is some(years) {
    years > 0 and every i, other in turns {
      i == index or is_ahead(turns[index].turning, other.turning, years)
    }
  }

  latest = try turns[index].turning.bounds().high
  var years = Int.max_value()
  for i, other in turns {
    if i == index { continue }
    years = min(years, (try other.turning.bounds().low) - latest)
  }

  if years > 0 { years } else { none }
}

pub spec fn is_ahead(leader: Crossing, other: Crossing, years: Int) -> Bool {
  leader.bounds().high is some(latest)
    and other.bounds().low is some(earliest)
    and latest + years <= earliest
}

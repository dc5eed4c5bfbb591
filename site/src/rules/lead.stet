// Which region changed first.
import ./crossing { Crossing }
import ./turning { Turning }

pub data Turn { region: Text, turning: Turning }

pub type Lead =
  | led(region: Text, years: Int)  // It turned at least this long before every other.
  | unclear
  | too_few_regions

pub fn Lead.region(self) -> Text? {
  if self is :led(region, _) { region } else { none }
}

// A region leads only if the latest that it can have turned is before the earliest that any other
// can have. So a gap in one region's curve can't hand the lead to another. But a region with no
// curve at all isn't compared, and may have been first. A mixed region is compared, but
// can't lead, and none can unless some region was seen to turn.
pub fn lead(turns: [Turn]) -> Lead {
  claim (result == :too_few_regions) == (compared(turns).size < 2)
  claim if result is :led(region, years) {
    years > 0 and any i, leader in compared(turns) {
      leader.region == region
        and leads_by(compared(turns), i, years)
        and not leads_by(compared(turns), i, years + 1)
    }
  }

  claim if result == :unclear {
    (every turn in turns { turn.turning.crossing is not :dated(_) | :in_gap(_, _) })
      or every i, turn in compared(turns) {
        turn.turning.is_mixed or not leads_by(compared(turns), i, 1)
      }
  }

  claim if result is :led(region, years) {
    any leader in turns {
      leader.region == region and every other in turns {
        other == leader
          or other.turning.crossing == :no_evidence
          or is_ahead(leader.turning.crossing, other.turning.crossing, years)
      }
    }
  }

  // The harm of a leader from nothing: some region was seen to turn, and its own curve isn't mixed.
  claim if result is :led(region, _) {
    (any turn in turns { turn.turning.crossing is :dated(_) | :in_gap(_, _) })
      and any leader in turns { leader.region == region and not leader.turning.is_mixed }
  }

  lead_among(turns.filter(it => it.turning.crossing != :no_evidence))
}

fn lead_among(rivals: [Turn]) -> Lead {
  if rivals.size < 2 { return :too_few_regions }
  if not rivals.any(it => it.turning.crossing is :dated(_) | :in_gap(_, _)) { return :unclear }
  for i, turn in rivals {
    if turn.turning.is_mixed { continue }
    if head_start(rivals, i) is some(years) { return :led(turn.region, years) }
  }

  :unclear
}

fn head_start(turns: [Turn], index: Int) -> Int? {
  proved require 0 <= index < turns.size, turns.size >= 2
  claim if result is some(years) {
    years > 0 and leads_by(turns, index, years) and not leads_by(turns, index, years + 1)
  } else {
    not leads_by(turns, index, 1)
  }

  latest = try turns[index].turning.crossing.bounds().high
  var years = Int.max_value()
  for i, other in turns {
    invariant (years == Int.max_value() and (i == 0 or (i == 1 and index == 0))) or any j in 0..i {
      j != index
        and not is_ahead(turns[index].turning.crossing, turns[j].turning.crossing, years + 1)
    }

    if i == index { continue }
    years = min(years, (try other.turning.crossing.bounds().low) - latest)
  }

  if years > 0 { years } else { none }
}

pub spec fn compared(turns: [Turn]) -> [Turn] {
  turns.filter(it => it.turning.crossing != :no_evidence)
}

pub spec fn leads_by(turns: [Turn], index: Int, years: Int) -> Bool {
  0 <= index < turns.size and every i, other in turns {
    i == index or is_ahead(turns[index].turning.crossing, other.turning.crossing, years)
  }
}

pub spec fn is_ahead(leader: Crossing, other: Crossing, years: Int) -> Bool {
  leader.latest() is some(latest)
    and other.earliest() is some(earliest)
    and latest + years <= earliest
}

// The harm of a wrong leader: whichever years the two regions really turned in, it was first.
pub proof fn being_ahead_means_turning_first(leader: Crossing, other: Crossing, years: Int) {
  claim if is_ahead(leader, other, years) {
    every first: Int {
      every second: Int {
        not (leader.allows(first) and other.allows(second)) or first + years <= second
      }
    }
  }
}

pub proof fn only_compared_regions_matter(a: [Turn], b: [Turn]) {
  require compared(a) == compared(b)

  claim if lead(a) returns first {
    if lead(b) returns second { first == second }
  }
}

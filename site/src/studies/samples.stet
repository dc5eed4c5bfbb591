// The studies that the page starts with. Icelandic really went through these three changes, but
// the quotations, the writers and the dates are all invented. Each study sets a different trap.
import ../rules/years { Span }
import ./invent { History, Province, Zealot }
import ./phrases
import ./study { Study }

pub table Sample | older: Str | newer: Str | meaning: Str {
  man            | "maðr"     | "maður"    | "man"
  i              | "ek"       | "eg"       | "I"
  we             | "vér"      | "við"      | "we"
}

table about(sample: Sample) -> Str {
  :man => "A vowel creeps in before the final r. One tireless abbot and a shelf of late copies make the change look a century older than it is."
  :i   => "The k softens to g. Almost nothing survives from the decades after the plague of 1402, just when it matters."
  :we  => "The word for “we two” takes over the plural. Two regions ran close, and one of them left fewer writers."
}

pub fn Sample.study(self) -> Study {
  Study.of_pair(@older, @newer, about(self), invent.invent(history(self)))
}

fn history(sample: Sample) -> History {
  match sample {
    :man => History {
      seed: 1,
      older: sample.older,
      newer: sample.newer,
      openings: phrases.about_a_man,
      years: Span { from: 1190, to: 1570 },
      provinces: provinces(north: 1335, west: 1375, south: 1395, east: 1425),
      rise_years: 80,
      late_copy_rate: 0.17,
      zealot: Zealot {
        name: "Bergur ábóti Sölvason",
        region: "Suðurland",
        years: Span { from: 1255, to: 1315 },
        count: 220,
      },
    }
    :i => History {
      seed: 1,
      older: sample.older,
      newer: sample.newer,
      openings: phrases.about_myself,
      years: Span { from: 1250, to: 1610 },
      provinces: provinces(north: 1430, west: 1420, south: 1425, east: 1440),
      rise_years: 130,
      lost_years: Span { from: 1403, to: 1447 },
    }
    :we => History {
      seed: 1,
      older: sample.older,
      newer: sample.newer,
      openings: phrases.about_ourselves,
      years: Span { from: 1500, to: 1830 },
      provinces: provinces(north: 1690, west: 1645, south: 1655, east: 1700, west_interval: 7),
      rise_years: 110,
      late_copy_rate: 0.04,
    }
  }
}

// Each quarter of the country is given the year in which it turns.
fn provinces(
  north: Int = 0,
  west: Int = 0,
  south: Int = 0,
  east: Int = 0,
  west_interval: Int = 5,
) -> List<Province> {
  [
    Province { name: "Norðurland", turning_year: north, writer_interval: 5 },
    Province { name: "Vesturland", turning_year: west, writer_interval: west_interval },
    Province { name: "Suðurland", turning_year: south, writer_interval: 5 },
    Province { name: "Austurland", turning_year: east, writer_interval: 5 },
  ]
}

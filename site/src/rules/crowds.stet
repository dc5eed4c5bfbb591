// Divides each year's tally by its crowd, so that a period with more writers has little more say in
// the curve than its neighbors.
import ./census { fewest_votes, gap_years }
import ./ledger { Ledger }
import ./votes { Column, whole }

// A crowd is counted in millionths of a vote. Dividing by one of thousands of votes loses digits,
// so each division adds one.
const millionth = whole / 1_000_000
const magnified = 10 * 1_000_000

// A tally that's been divided by its crowd. `squared` is the writers' votes divided by it twice.
pub data Weights { older: Int = 0, newer: Int = 0, writers: Int = 0, squared: Int = 0 }

pub fn Weights.plus(self, other: Weights) -> Weights {
  Weights {
    older: @older + other.older,
    newer: @newer + other.newer,
    writers: @writers + other.writers,
    squared: @squared + other.squared,
  }
}

pub fn Weights.minus(self, other: Weights) -> Weights {
  Weights {
    older: @older - other.older,
    newer: @newer - other.newer,
    writers: @writers - other.writers,
    squared: @squared - other.squared,
  }
}

pub fn Weights.divided_by(self, divisor: Int) -> Weights {
  Weights {
    older: @older / divisor,
    newer: @newer / divisor,
    writers: @writers / divisor,
    squared: @squared / divisor,
  }
}

// How many equal votes would be as sure as these unequal ones. The added digits cancel out.
pub fn Weights.sample(self) -> F64 { F64(@writers) * F64(@writers) / F64(@squared) / F64(whole) }

// Only the years from `first` to `last` are taken in, so no others have weight or are in a crowd.
pub fn weigh(ledger: Ledger, first: Int, last: Int, year: Int) -> Weights {
  claim every part: Part { result.get(part) == weight(ledger, first, last, year, part) }

  if year < first or last < year { return Weights {} }
  around = ledger.between(max(year - gap_years / 2, first), min(year + gap_years / 2, last))
  crowd = max(around.writers, fewest_votes * whole) / millionth
  tally = ledger.between(year, year)
  writers = per_crowd(tally.writers, crowd)
  Weights {
    older: per_crowd(tally.older, crowd),
    newer: per_crowd(tally.newer, crowd),
    writers,
    squared: per_crowd(writers, crowd),
  }
}

// This is long division, since the whole product would overflow, and mul_div is slow in a browser.
fn per_crowd(amount: Int, crowd: Int) -> Int {
  proved require crowd > 0
  claim result == amount * magnified / crowd

  scaled = amount * 1_000
  high = scaled / crowd
  high * 10_000 + (scaled - high * crowd) * 10_000 / crowd
}

// What a weight means, for claims to refer to.

pub type Part = older | newer | writers | squared

pub spec fn Weights.get(self, part: Part) -> Int {
  match part {
    :older => @older
    :newer => @newer
    :writers => @writers
    :squared => @squared
  }
}

// The writers' votes in those of the 25 years around this one that are taken in, or else two.
spec fn crowd_of(ledger: Ledger, first: Int, last: Int, year: Int) -> Int {
  max(held(ledger, max(year - 12, first), min(year + 12, last), :writers), 2 * whole) / millionth
}

spec fn held(ledger: Ledger, from: Int, to: Int, column: Column) -> Int {
  ledger.reading(to + 1, column) - ledger.reading(from, column)
}

pub spec fn weight(ledger: Ledger, first: Int, last: Int, year: Int, part: Part) -> Int {
  opaque

  if year < first or last < year { return 0 }
  crowd = crowd_of(ledger, first, last, year)
  match part {
    :older => held(ledger, year, year, :older) * magnified / crowd
    :newer => held(ledger, year, year, :newer) * magnified / crowd
    :writers => held(ledger, year, year, :writers) * magnified / crowd
    :squared => held(ledger, year, year, :writers) * magnified / crowd * magnified / crowd
  }
}

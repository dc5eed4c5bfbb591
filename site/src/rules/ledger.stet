// All the votes, added up by year. Everything that the page measures is worked out from a ledger.
import ./quotation { LateCopies, Quotation }
import ./votes { Method, Tally, vote_before }
import ./years { first_year, last_year }

const entry_count = last_year - first_year + 2

// Entry i is the tally of the years before `first_year + i`.
pub type Ledger { entries: List<Tally> } where entries.size == entry_count

pub fn counted_by_writer(
  quotations: [Quotation],
  late_copies: LateCopies,
) -> Map<Text, List<Quotation>> {
  quotations.filter(it => it.is_counted(late_copies)).group_by(it => it.writer)
}

pub fn Ledger.new(quotations: [Quotation], method: Method) -> Ledger {
  writers = counted_by_writer(quotations, method.late_copies).values()
  Ledger {
    entries: List.filled_by(entry_count, i => tally_before(writers, method, first_year + i)),
  }
}

fn tally_before(writers: [List<Quotation>], method: Method, year: Int) -> Tally {
  var tally = Tally {}
  for own in writers { tally = tally.plus(vote_before(own, method, year)) }
  tally
}

pub fn Ledger.before(self, year: Int) -> Tally {
  @entries[year.clamp(first_year, last_year + 1) - first_year]
}

// Both ends are included.
pub fn Ledger.between(self, from: Int, to: Int) -> Tally { @before(to + 1).minus(@before(from)) }

pub fn Ledger.total(self) -> Tally { @between(first_year, last_year) }

pub fn Ledger.minus(self, other: Ledger) -> Ledger {
  Ledger { entries: List.filled_by(entry_count, i => @entries[i].minus(other.entries[i])) }
}

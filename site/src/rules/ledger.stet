// All the votes, added up by year. Everything that the page measures is worked out from a ledger.
import ./quotation { Quotation, years_covered }
import ./votes { Method, Tally, vote_before }
import ./years { first_year, last_year }

// Entry i is the tally of the years before `first + i`. The entries run from the first year of any
// quotation to just after the last, since nothing changes outside those.
pub type Ledger { first: Int, entries: List<Tally> } where entries.size > 0

pub fn Ledger.new(quotations: [Quotation], method: Method) -> Ledger {
  counted = quotations.filter(it => it.is_counted(method.late_copies))
  span = years_covered(counted, method.late_copies)
    else return Ledger { first: first_year, entries: [Tally {}] }
  writers = counted.group_by(it => it.writer).values()
  Ledger {
    first: span.from,
    entries: List.filled_by(span.length() + 1, i => tally_before(writers, method, span.from + i)),
  }
}

fn tally_before(writers: [List<Quotation>], method: Method, year: Int) -> Tally {
  var tally = Tally {}
  for own in writers { tally = tally.plus(vote_before(own, method, year)) }
  tally
}

pub fn Ledger.before(self, year: Int) -> Tally {
  @entries[year.clamp(@first, @first + @entries.size - 1) - @first]
}

// Both ends are included.
pub fn Ledger.between(self, from: Int, to: Int) -> Tally { @before(to + 1).minus(@before(from)) }

pub fn Ledger.total(self) -> Tally { @between(first_year, last_year) }

// `other` has to be the ledger of some of the same writers.
pub fn Ledger.minus(self, other: Ledger) -> Ledger {
  Ledger {
    first: @first,
    entries: List.filled_by(@entries.size, i => @entries[i].minus(other.before(@first + i))),
  }
}

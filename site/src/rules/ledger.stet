// All the votes, added up by year. Everything that the page measures is worked out from a ledger.
import ./quotation { LateCopies, Quotation, is_cover, years_covered }
import ./votes { Column, Method, Tally, vote, vote_before, whole }
import ./years { Span, Year, first_year, last_year }

part proofs/ledger
part proofs/totals
part proofs/writers

// Entry i is the tally of the years before `first + i`. The entries run from the first year of any
// quotation to just after the last, since nothing changes outside those.
pub type Ledger { first: Int, entries: List<Tally> } where entries.size > 0

pub fn Ledger.new(quotations: [Quotation], method: Method) -> Ledger {
  claim result.is_count_of(counted(quotations, method.late_copies), method)

  kept = quotations.filter(it => it.is_counted(method.late_copies))
  span = years_covered(kept, method.late_copies)
    else return Ledger { first: first_year, entries: [Tally {}] }
  writers = split_by_writer(kept)
  var entries = List<Tally>()
  for i in 0..span.length() + 1 {
    invariant entries.size == i
    invariant every j in 0..i {
      every column: Column {
        entries[j].get(column) == votes_in(kept, method, span.from + j, column)
      }
    }

    entries.push(tally_before(writers, method, span.from + i))
  }

  Ledger { first: span.from, entries }
}

pub fn split_by_writer(quotations: [Quotation]) -> List<List<Quotation>> {
  claim result.size == writers_in(quotations).size
  claim every i, own in result { own == written_by(quotations, writers_in(quotations)[i]) }

  var groups = Map<Text, List<Quotation>>()
  for at, quotation in quotations {
    invariant groups.keys() == writers_in(quotations[..at])
    invariant every writer, own in groups { own == written_by(quotations[..at], writer) }

    groups.get_or_insert(quotation.writer, []).push(quotation)
  }

  groups.values()
}

fn tally_before(writers: [List<Quotation>], method: Method, year: Int) -> Tally {
  claim every column: Column {
    result.get(column) == writers.sum(own => vote(own, method, year, column))
  }

  var tally = Tally {}
  for own in writers { tally = tally.plus(vote_before(own, method, year)) }
  tally
}

pub fn Ledger.before(self, year: Int) -> Tally {
  claim every column: Column { result.get(column) == @reading(year, column) }

  @entries[year.clamp(@first, @first + @entries.size - 1) - @first]
}

// Both ends are included.
pub fn Ledger.between(self, from: Int, to: Int) -> Tally { @before(to + 1).minus(@before(from)) }

pub fn Ledger.total(self) -> Tally { @between(first_year, last_year) }

// `other` has to be the ledger of some of the same writers.
pub fn Ledger.minus(self, other: Ledger) -> Ledger {
  claim result.is_difference(self, other)

  entries = List.filled_by(@entries.size, i => @entries[i].minus(other.before(@first + i)))
  Ledger { first: @first, entries }
}

// What a ledger means, for claims to refer to.

pub spec fn counted(quotations: [Quotation], late_copies: LateCopies) -> [Quotation] {
  quotations.filter(it => it.is_counted(late_copies))
}

pub spec fn written_by(quotations: [Quotation], writer: Str) -> [Quotation] {
  quotations.filter(it => it.writer == writer)
}

pub spec fn all_but(quotations: [Quotation], writer: Str) -> [Quotation] {
  quotations.filter(it => it.writer != writer)
}

// Each writer once, in order of appearance.
pub spec fn writers_in(quotations: [Quotation]) -> [Text] {
  claim every it in quotations { result.has(it.writer) }
  claim every writer in result {
    any it in quotations { it.writer == writer }
  }

  claim result.all_distinct(writer => writer)

  last = quotations.last() else return []
  earlier = writers_in(quotations[..quotations.size - 1])
  if earlier.has(last.writer) { earlier } else { earlier + [last.writer] }
}

pub spec fn votes_in(quotations: [Quotation], method: Method, year: Int, column: Column) -> Int {
  writers_in(quotations).sum(writer => vote(written_by(quotations, writer), method, year, column))
}

pub spec fn Ledger.reading(self, year: Int, column: Column) -> Int {
  @entries[min(max(year - @first, 0), @entries.size - 1)].get(column)
}

pub spec fn Ledger.is_difference(self, all: Ledger, some_of_it: Ledger) -> Bool {
  @first == all.first and @entries.size == all.entries.size and every i, entry in @entries {
    every column: Column {
      entry.get(column) == all.entries[i].get(column) - some_of_it.reading(@first + i, column)
    }
  }
}

pub spec fn Ledger.reads_like(self, other: Ledger) -> Bool {
  every year: Int {
    every column: Column { @reading(year, column) == other.reading(year, column) }
  }
}

// No year that a curve can take in has a negative tally.
pub spec fn Ledger.never_shrinks(self) -> Bool {
  every year in first_year - 12..=last_year + 12 {
    every column: Column { @reading(year, column) <= @reading(year + 1, column) }
  }
}

// They agree about every run of years within the span, whatever they have outside it.
pub spec fn Ledger.tallies_like(self, other: Ledger, span: Span) -> Bool {
  every year in span.from..=span.to + 1 {
    every column: Column {
      @reading(year, column) - @reading(span.from, column)
        == other.reading(year, column) - other.reading(span.from, column)
    }
  }
}

// It's right about every year, whichever years it has entries for.
pub spec fn Ledger.reads_as(self, quotations: [Quotation], method: Method) -> Bool {
  every year: Int {
    every column: Column {
      @reading(year, column) == votes_in(quotations, method, year, column)
    }
  }
}

pub spec fn Ledger.is_count_of(self, quotations: [Quotation], method: Method) -> Bool {
  last = @first + @entries.size - 2
  has_right_years = if quotations.size == 0 {
    @first == first_year and @entries.size == 1
  } else {
    first_year <= @first <= last <= last_year
      and is_cover(Span { from: @first, to: last }, quotations, method.late_copies)
  }

  has_right_years and every i, entry in @entries {
    every column: Column {
      entry.get(column) == votes_in(quotations, method, @first + i, column)
    }
  }
}

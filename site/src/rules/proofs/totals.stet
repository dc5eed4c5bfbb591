part of ledger

proof fn empty_years_add_nothing(
  quotations: [Quotation],
  method: Method,
  earlier: Int,
  later: Int,
  column: Column,
) {
  require earlier <= later
  require every it in quotations {
    later <= it.date(method.late_copies).from or it.date(method.late_copies).to < earlier
  }

  claim votes_in(quotations, method, earlier, column) == votes_in(quotations, method, later, column)

  prove every writer in writers_in(quotations) {
    vote(written_by(quotations, writer), method, earlier, column)
      == vote(written_by(quotations, writer), method, later, column)
  } by {
    votes.silence_adds_nothing(written_by(quotations, writer), method, earlier, later, column)
  }
}

// A ledger is right about every year, and not just those that it has entries for.
pub proof fn reads_every_year(
  ledger: Ledger,
  quotations: [Quotation],
  method: Method,
  year: Int,
  column: Column,
) {
  require ledger.is_count_of(quotations, method)

  claim ledger.reading(year, column) == votes_in(quotations, method, year, column)

  spec last = ledger.first + ledger.entries.size - 1
  if year < ledger.first {
    empty_years_add_nothing(quotations, method, year, ledger.first, column)
  }

  if year > last {
    empty_years_add_nothing(quotations, method, last, year, column)
  }
}

pub proof fn a_count_reads_right(ledger: Ledger, quotations: [Quotation], method: Method) {
  require ledger.is_count_of(quotations, method)

  claim ledger.reads_as(quotations, method)

  prove every year: Int {
    every column: Column {
      ledger.reading(year, column) == votes_in(quotations, method, year, column)
    }
  } by {
    reads_every_year(ledger, quotations, method, year, column)
  }
}

pub proof fn a_name_is_listed_once(names: [Text], name: Str, weight: Int) {
  require names.all_distinct(it => it)

  claim names.sum(it => if it == name { weight } else { 0 })
    == if names.has(name) { weight } else { 0 }
}

pub proof fn each_quotation_has_one_writer(quotations: [Quotation], names: [Text]) {
  require names.all_distinct(it => it), every it in quotations { names.has(it.writer) }

  claim names.sum(name => written_by(quotations, name).size) == quotations.size

  last = quotations.last() else return
  spec earlier = quotations[..quotations.size - 1]
  each_quotation_has_one_writer(earlier, names)
  prove every name in names {
    written_by(quotations, name).size
      == written_by(earlier, name).size + (if name == last.writer { 1 } else { 0 })
  }
}

// Over all the years, each counted quotation adds up to exactly one, and so does each writer.
pub proof fn everything_counts_once(quotations: [Quotation], method: Method) {
  spec kept = counted(quotations, method.late_copies)
  spec voters = if method.weighting == :by_writer { writers_in(kept).size } else { kept.size }
  claim Ledger(quotations, method).total().older + Ledger(quotations, method).total().newer
    == whole * voters

  spec ledger = Ledger(quotations, method)
  reads_every_year(ledger, kept, method, first_year, :older)
  all_votes_add_up(kept, method)
}

// The harm of a wrong spread: under any method, a year has no votes if each quotation was either
// not yet composed or already copied.
pub proof fn nothing_counts_in_an_impossible_year(
  quotations: [Quotation],
  method: Method,
  year: Year,
) {
  require every it in quotations { year < it.composed.from or it.copied.to < year }

  claim Ledger(quotations, method).between(year, year) == Tally {}

  spec kept = counted(quotations, method.late_copies)
  prove every column: Column {
    votes_in(kept, method, year, column) == votes_in(kept, method, year + 1, column)
  } by {
    empty_years_add_nothing(kept, method, year, year + 1, column)
  }
}

proof fn all_votes_add_up(quotations: [Quotation], method: Method) {
  spec voters = if method.weighting == :by_writer {
    writers_in(quotations).size
  } else {
    quotations.size
  }

  claim votes_in(quotations, method, first_year, :older) == 0
  claim votes_in(quotations, method, first_year, :newer) == 0
  claim votes_in(quotations, method, last_year + 1, :older)
      + votes_in(quotations, method, last_year + 1, :newer)
    == whole * voters

  each_quotation_has_one_writer(quotations, writers_in(quotations))
  prove every writer in writers_in(quotations) {
    own = written_by(quotations, writer)
    vote(own, method, last_year + 1, :older) + vote(own, method, last_year + 1, :newer)
      == whole * (if method.weighting == :by_writer { 1 } else { own.size })
  } by {
    votes.parts_add_up(written_by(quotations, writer), method.late_copies, last_year + 1)
    votes.a_writer_has_one_vote(written_by(quotations, writer), method, last_year + 1)
  }
}

// However much one writer wrote, years for which nobody else has a quotation hold at most one vote.
pub proof fn a_lone_writer_has_one_vote(
  quotations: [Quotation],
  method: Method,
  writer: Str,
  from: Int,
  to: Int,
) {
  require from <= to
  require every it in quotations {
    it.writer == writer
      or to < it.date(method.late_copies).from
      or it.date(method.late_copies).to < from
  }

  claim votes_in(quotations, method, to + 1, :writers)
      - votes_in(quotations, method, from, :writers)
    <= whole

  a_name_is_listed_once(writers_in(quotations), writer, whole)
  prove every name in writers_in(quotations) {
    own = written_by(quotations, name)
    vote(own, method, to + 1, :writers) - vote(own, method, from, :writers)
      <= if name == writer { whole } else { 0 }
  } by {
    spec own = written_by(quotations, name)
    votes.a_writer_has_one_vote(own, method, to + 1)
    if name != writer {
      votes.silence_adds_nothing(own, method, from, to + 1, :writers)
    }
  }
}

pub proof fn no_year_is_negative(ledger: Ledger, quotations: [Quotation], method: Method) {
  require ledger.reads_as(quotations, method)

  claim ledger.never_shrinks()

  prove every year in first_year - 12..=last_year + 12 {
    every column: Column {
      votes_in(quotations, method, year, column) <= votes_in(quotations, method, year + 1, column)
    }
  } by {
    votes_never_shrink(quotations, method, year, column)
  }
}

proof fn votes_never_shrink(quotations: [Quotation], method: Method, year: Int, column: Column) {
  claim votes_in(quotations, method, year, column) <= votes_in(quotations, method, year + 1, column)

  prove every writer in writers_in(quotations) {
    vote(written_by(quotations, writer), method, year, column)
      <= vote(written_by(quotations, writer), method, year + 1, column)
  } by {
    votes.a_vote_never_shrinks(written_by(quotations, writer), method, year, column)
  }
}

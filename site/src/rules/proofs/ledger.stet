part of ledger

proof fn a_count_is_unique(a: Ledger, b: Ledger, quotations: [Quotation], method: Method) {
  require a.is_count_of(quotations, method), b.is_count_of(quotations, method)

  claim a == b
}

proof fn known_writers_add_no_names(quotations: [Quotation], more: [Quotation]) {
  require every it in more { writers_in(quotations).has(it.writer) }

  claim writers_in(quotations + more) == writers_in(quotations)

  if more.size > 0 {
    known_writers_add_no_names(quotations, more[..more.size - 1])
  }
}

proof fn duplicating_keeps_the_votes(
  quotations: [Quotation],
  writer: Str,
  method: Method,
  year: Int,
  column: Column,
) {
  require method.weighting == :by_writer

  spec doubled = quotations + written_by(quotations, writer)
  claim votes_in(doubled, method, year, column) == votes_in(quotations, method, year, column)

  known_writers_add_no_names(quotations, written_by(quotations, writer))
  prove every name in writers_in(quotations) {
    vote(written_by(doubled, name), method, year, column)
      == vote(written_by(quotations, name), method, year, column)
  } by {
    spec own = written_by(quotations, name)
    filter_join(quotations, written_by(quotations, writer), it => it.writer == name)
    if name == writer {
      filter_all(own, it => it.writer == name)
      prove written_by(doubled, name) == own + own
      votes.doubling_keeps_a_vote(own, method, year, column)
    } else {
      filter_none(written_by(quotations, writer), it => it.writer == name)
    }
  }
}

proof fn counting_and_duplicating_commute(
  quotations: [Quotation],
  writer: Str,
  late_copies: LateCopies,
) {
  claim counted(written_by(quotations, writer), late_copies)
    == written_by(counted(quotations, late_copies), writer)
}

// With writers weighted equally, duplicating one writer's quotations changes nothing at all.
pub proof fn duplicating_a_writer_changes_nothing(
  quotations: [Quotation],
  doubled: [Quotation],
  writer: Str,
  method: Method,
) {
  require method.weighting == :by_writer
  require doubled == quotations + written_by(quotations, writer)

  claim Ledger(doubled, method) == Ledger(quotations, method)

  spec kept = counted(quotations, method.late_copies)
  spec kept_doubled = counted(doubled, method.late_copies)
  counting_and_duplicating_commute(quotations, writer, method.late_copies)
  prove kept_doubled == kept + written_by(kept, writer)
  spec ledger = Ledger(quotations, method)
  prove every i in 0..ledger.entries.size {
    every column: Column {
      votes_in(kept_doubled, method, ledger.first + i, column)
        == votes_in(kept, method, ledger.first + i, column)
    }
  } by {
    duplicating_keeps_the_votes(kept, writer, method, ledger.first + i, :older)
    duplicating_keeps_the_votes(kept, writer, method, ledger.first + i, :newer)
    duplicating_keeps_the_votes(kept, writer, method, ledger.first + i, :writers)
  }

  a_count_is_unique(Ledger(doubled, method), ledger, kept_doubled, method)
}

// While late copies are set aside, no number of them changes anything, whatever they say.
pub proof fn late_copies_change_nothing(
  quotations: [Quotation],
  forged: [Quotation],
  both: [Quotation],
  method: Method,
) {
  require method.late_copies == :set_aside
  require every it in forged { it.is_late_copy() }
  require both == quotations + forged

  claim Ledger(both, method) == Ledger(quotations, method)
}

part of votes

// A quotation's years never have a negative part, only those of its date have any, and however the
// centuries are cut up, the parts come to exactly one quotation.
pub proof fn a_quotation_counts_once(date: Span, earlier: Int, later: Int) {
  require earlier <= later

  claim part_before(date, earlier) <= part_before(date, later)
  claim if later <= date.from or date.to < earlier {
    part_before(date, earlier) == part_before(date, later)
  }

  claim if earlier <= date.from and date.to < later {
    part_before(date, later) - part_before(date, earlier) == whole
  }
}

pub proof fn parts_add_up(own: [Quotation], late_copies: LateCopies, year: Int) {
  spec sum = parts(own, :older, late_copies, year) + parts(own, :newer, late_copies, year)
  claim sum <= whole * own.size
  claim if every it in own { it.date(late_copies).to < year } { sum == whole * own.size }
}

// A writer never has more than one vote, and has exactly one once all their quotations are in.
pub proof fn a_writer_has_one_vote(own: [Quotation], method: Method, year: Int) {
  claim 0 <= vote(own, method, year, :writers) <= whole
  claim if own.size > 0 and every it in own { it.date(method.late_copies).to < year } {
    vote(own, method, year, :writers) == whole
  }

  parts_add_up(own, method.late_copies, year)
}

// A writer adds nothing to years for which they have no quotation.
pub proof fn silence_adds_nothing(
  own: [Quotation],
  method: Method,
  earlier: Int,
  later: Int,
  column: Column,
) {
  require earlier <= later
  require every it in own {
    later <= it.date(method.late_copies).from or it.date(method.late_copies).to < earlier
  }

  claim vote(own, method, earlier, column) == vote(own, method, later, column)
}

pub proof fn a_vote_never_shrinks(own: [Quotation], method: Method, year: Int, column: Column) {
  claim vote(own, method, year, column) <= vote(own, method, year + 1, column)

  prove every it in own {
    portion(it.date(method.late_copies), year) <= portion(it.date(method.late_copies), year + 1)
  }

  prove every form: Form {
    parts(own, form, method.late_copies, year) <= parts(own, form, method.late_copies, year + 1)
  }
}

part of periods

// The table and the curve agree on what counts, and in which years: each count is what the curve's
// own ledger has for those years, when it gives each quotation a vote.
pub proof fn the_table_counts_what_the_curve_does(
  quotations: [Quotation],
  method: Method,
  periods: Periods,
  tallies: Ledger,
) {
  spec one_each = Method { ..method, weighting: :by_quotation }

  require by_half_century(quotations, method) == periods, tallies == Ledger(quotations, one_each)

  claim every row in periods.half_centuries + [periods.all] { row.is_tallied_in(tallies) }

  spec kept = counted(quotations, method.late_copies)
  prove every row in periods.half_centuries + [periods.all] { row.is_tallied_in(tallies) } by {
    a_row_is_tallied(row, kept, method, tallies)
  }
}

pub spec fn Period.is_tallied_in(self, tallies: Ledger) -> Bool {
  @older == tallies.reading(@to + 1, :older) - tallies.reading(@from, :older)
    and @newer == tallies.reading(@to + 1, :newer) - tallies.reading(@from, :newer)
}

proof fn a_row_is_tallied(row: Period, kept: [Quotation], method: Method, tallies: Ledger) {
  spec one_each = Method { ..method, weighting: :by_quotation }

  require row.measures(kept, method), tallies.is_count_of(kept, one_each)

  claim row.is_tallied_in(tallies)

  // The ledger is right even about years that it has no entry for.
  ledger.reads_every_year(tallies, kept, one_each, row.from, :older)
  votes_are_parts(kept, one_each, row.from)
  votes_are_parts(kept, one_each, row.to + 1)
}

proof fn votes_are_parts(kept: [Quotation], method: Method, year: Int) {
  require method.weighting == :by_quotation

  claim ledger.votes_in(kept, method, year, :older) == parts(kept, :older, method.late_copies, year)
  claim ledger.votes_in(kept, method, year, :newer) == parts(kept, :newer, method.late_copies, year)

  each_part_has_one_writer(kept, writers_in(kept), :older, method.late_copies, year)
  each_part_has_one_writer(kept, writers_in(kept), :newer, method.late_copies, year)
}

proof fn each_part_has_one_writer(
  kept: [Quotation],
  names: [Text],
  form: Form,
  late_copies: LateCopies,
  year: Int,
) {
  require names.all_distinct(it => it), every it in kept { names.has(it.writer) }

  claim names.sum(name => parts(written_by(kept, name), form, late_copies, year))
    == parts(kept, form, late_copies, year)

  last = kept.last() else return
  spec earlier = kept[..kept.size - 1]
  spec added = parts([last], form, late_copies, year)
  each_part_has_one_writer(earlier, names, form, late_copies, year)
  prove every name in names {
    parts(written_by(kept, name), form, late_copies, year)
      == parts(written_by(earlier, name), form, late_copies, year)
        + (if name == last.writer { added } else { 0 })
  }
}

// No quotation is lost or counted twice, however its range falls across the periods.
pub proof fn the_table_counts_each_quotation_once(
  quotations: [Quotation],
  method: Method,
  periods: Periods,
) {
  spec kept = counted(quotations, method.late_copies)

  require by_half_century(quotations, method) == periods

  claim periods.all.older == whole * kept.count(it => it.form == :older)
  claim periods.all.newer == whole * kept.count(it => it.form == :newer)
  claim periods.half_centuries.sum(it => it.older) == periods.all.older
  claim periods.half_centuries.sum(it => it.newer) == periods.all.newer

  spec rows = periods.half_centuries
  rows_add_up(rows, kept, method)
  all_parts_are_in(kept, :older, method.late_copies, rows[0].from, rows[rows.size - 1].to)
  all_parts_are_in(kept, :newer, method.late_copies, rows[0].from, rows[rows.size - 1].to)
  all_parts_are_in(kept, :older, method.late_copies, first_year, last_year)
  all_parts_are_in(kept, :newer, method.late_copies, first_year, last_year)
}

proof fn all_parts_are_in(
  kept: [Quotation],
  form: Form,
  late_copies: LateCopies,
  from: Int,
  to: Int,
) {
  require every it in kept {
    from <= it.date(late_copies).from and it.date(late_copies).to <= to
  }

  claim parts(kept, form, late_copies, from) == 0
  claim parts(kept, form, late_copies, to + 1) == whole * kept.count(it => it.form == form)

  if kept.size > 0 {
    all_parts_are_in(kept[..kept.size - 1], form, late_copies, from, to)
  }
}

proof fn rows_add_up(rows: [Period], kept: [Quotation], method: Method) {
  require rows.size > 0, every row in rows { row.measures(kept, method) }
  require every i in 1..rows.size { rows[i].from == rows[i - 1].to + 1 }

  spec (from, end) = (rows[0].from, rows[rows.size - 1].to + 1)
  claim rows.sum(it => it.older)
    == parts(kept, :older, method.late_copies, end) - parts(kept, :older, method.late_copies, from)
  claim rows.sum(it => it.newer)
    == parts(kept, :newer, method.late_copies, end) - parts(kept, :newer, method.late_copies, from)

  if rows.size > 1 { rows_add_up(rows[..rows.size - 1], kept, method) }
}

// A prolific writer can't fake a share in the table, and nor can late copies that are set aside, or
// the order of the rows.
pub proof fn the_same_evidence_gives_the_same_shares(
  sheet: [Quotation],
  original: [Quotation],
  writer: Str,
  times: Int,
  method: Method,
  after: Periods,
  before: Periods,
) {
  spec (kept, kept_before) =
    (counted(sheet, method.late_copies), counted(original, method.late_copies))

  require is_repeated(sheet, original, writer, times)
    or is_repeated(kept, kept_before, writer, times)
  require times == 1 or method.weighting == :by_writer
  require by_half_century(sheet, method) == after, by_half_century(original, method) == before

  claim after.half_centuries.size == before.half_centuries.size
  claim every i, row in after.half_centuries {
    row.from == before.half_centuries[i].from and row.percent == before.half_centuries[i].percent
  }

  claim after.all.percent == before.all.percent

  if is_repeated(sheet, original, writer, times) {
    repeats.a_part_is_repeated_too(
      sheet,
      original,
      writer,
      times,
      it => it.is_counted(method.late_copies),
    )
  }

  repeats.repeating_keeps_the_rows(kept, kept_before, writer, times)
  the_same_rows_give_the_same_periods(after, before, kept, kept_before, method)
  prove every i, row in after.half_centuries {
    row.percent == before.half_centuries[i].percent
  } by {
    shares_agree(row, before.half_centuries[i], kept, kept_before, writer, times, method)
  }

  shares_agree(after.all, before.all, kept, kept_before, writer, times, method)
}

proof fn the_same_rows_give_the_same_periods(
  after: Periods,
  before: Periods,
  kept: [Quotation],
  kept_before: [Quotation],
  method: Method,
) {
  require after.are_those_of(kept, method), before.are_those_of(kept_before, method)
  require every it in kept { kept_before.has(it) }
  require every it in kept_before { kept.has(it) }

  claim after.half_centuries[0].from == before.half_centuries[0].from
  claim after.half_centuries.size == before.half_centuries.size
}

proof fn shares_agree(
  after: Period,
  before: Period,
  kept: [Quotation],
  kept_before: [Quotation],
  writer: Str,
  times: Int,
  method: Method,
) {
  require is_repeated(kept, kept_before, writer, times),
    times == 1 or method.weighting == :by_writer
  require after.measures(kept, method), before.measures(kept_before, method)
  require after.from == before.from, after.to == before.to

  claim after.percent == before.percent

  repeats.repeating_keeps_a_periods_votes(
    kept, kept_before, writer, times, :older, method, after.from, after.to,
  )
  repeats.repeating_keeps_a_periods_votes(
    kept, kept_before, writer, times, :newer, method, after.from, after.to,
  )
}

// A row shows 0, 0 and a dash just when no counted quotation may be from its years. So rounding
// never hides one, in a study of any size that the page takes.
pub proof fn only_an_empty_period_looks_empty(row: Period, kept: [Quotation], method: Method) {
  require row.measures(kept, method), row.from <= row.to, kept.size <= 10_000

  spec is_empty = every it in kept { not row.meets(it.date(method.late_copies)) }
  claim (row.percent is none) == is_empty
  claim (row.older == 0 and row.newer == 0) == is_empty

  parts_show_evidence(row, kept, method.late_copies)
  votes_show_evidence(row, kept, writers_in(kept), method)
}

pub spec fn Period.meets(self, date: Span) -> Bool { @from <= date.to and date.from <= @to }

proof fn votes_show_evidence(row: Period, kept: [Quotation], names: [Text], method: Method) {
  require row.from <= row.to, kept.size <= 10_000

  spec older =
    names.sum(name => writers_vote(written_by(kept, name), :older, method, row.from, row.to))
  spec newer =
    names.sum(name => writers_vote(written_by(kept, name), :newer, method, row.from, row.to))
  claim older >= 0 and newer >= 0
  claim (older + newer > 0) == any it in kept {
    names.has(it.writer) and row.meets(it.date(method.late_copies))
  }

  last = names.last() else return
  votes_show_evidence(row, kept, names[..names.size - 1], method)
  a_vote_shows_evidence(row, written_by(kept, last), method)
}

proof fn a_vote_shows_evidence(row: Period, own: [Quotation], method: Method) {
  require row.from <= row.to, own.size <= 10_000

  spec vote = writers_vote(own, :older, method, row.from, row.to)
    + writers_vote(own, :newer, method, row.from, row.to)
  claim (vote > 0) == any it in own { row.meets(it.date(method.late_copies)) }

  parts_show_evidence(row, own, method.late_copies)
}

proof fn parts_show_evidence(row: Period, own: [Quotation], late_copies: LateCopies) {
  require row.from <= row.to

  spec older =
    parts(own, :older, late_copies, row.to + 1) - parts(own, :older, late_copies, row.from)
  spec newer =
    parts(own, :newer, late_copies, row.to + 1) - parts(own, :newer, late_copies, row.from)
  spec weight = fine_parts(own, :older, late_copies, row.from, row.to)
    + fine_parts(own, :newer, late_copies, row.from, row.to)
  claim older >= 0 and newer >= 0
  claim if every it in own { not row.meets(it.date(late_copies)) } {
    older + newer == 0 and weight == 0
  } else {
    older + newer > 0 and weight >= 1_000_000
  }

  last = own.last() else return
  parts_show_evidence(row, own[..own.size - 1], late_copies)
  a_part_shows_evidence(row, last.date(late_copies), last.form)
}

proof fn a_part_shows_evidence(row: Period, date: Span, form: Form) {
  require row.from <= row.to

  spec count = votes.portion(date, row.to + 1) - votes.portion(date, row.from)
  spec weight = fine_part(date, form, row.from, row.to)
  claim if row.meets(date) { count > 0 and weight >= 1_000_000 } else { count == 0 and weight == 0 }
}

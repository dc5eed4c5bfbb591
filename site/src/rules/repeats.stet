// Neither the order of the quotations, nor repeating a writer's, changes any count. This module has
// only proofs.
import ./census { exact_unit, is_thin, vote_held, votes_held }
import ./ledger { votes_in, writers_in, written_by }
import ./periods { all_votes, fine_part, fine_parts, writers_vote }
import ./quotation { Form, LateCopies, Quotation }
import ./votes { Column, Method, parts, portion, vote }

// `sheet` has the same rows as `original`, in any order, but has each of this writer's `times` as
// often.
pub spec fn is_repeated(
  sheet: [Quotation],
  original: [Quotation],
  writer: Str,
  times: Int,
) -> Bool {
  times >= 1 and every it in sheet + original {
    sheet.count_of(it)
      == if it.writer == writer { times * original.count_of(it) } else { original.count_of(it) }
  }
}

pub spec fn have_same_votes(a: [Quotation], b: [Quotation], method: Method) -> Bool {
  (every year: Int {
    every column: Column {
      votes_in(a, method, year, column) == votes_in(b, method, year, column)
    }
  })
    and (every start: Int {
      is_thin(a, method.late_copies, start) == is_thin(b, method.late_copies, start)
    })
}

pub proof fn repeating_keeps_the_rows(
  sheet: [Quotation],
  original: [Quotation],
  writer: Str,
  times: Int,
) {
  require is_repeated(sheet, original, writer, times)

  claim every it in sheet { original.has(it) }
  claim every it in original { sheet.has(it) }
}

pub proof fn a_part_is_repeated_too(
  sheet: [Quotation],
  original: [Quotation],
  writer: Str,
  times: Int,
  keeps: fn(Quotation) -> Bool,
) {
  require is_repeated(sheet, original, writer, times)

  spec (part, original_part) = (sheet.filter(keeps), original.filter(keeps))
  claim is_repeated(part, original_part, writer, times)

  prove every it in part + original_part {
    part.count_of(it)
      == if it.writer == writer {
        times * original_part.count_of(it)
      } else {
        original_part.count_of(it)
      }
  }
}

// One writer's quotations.

spec fn is_multiple(many: [Quotation], own: [Quotation], times: Int) -> Bool {
  times >= 1 and every it in many + own { many.count_of(it) == times * own.count_of(it) }
}

spec fn copies(own: [Quotation], times: Int) -> [Quotation] {
  if times <= 0 { [] } else { copies(own, times - 1) + own }
}

proof fn copies_add_up(own: [Quotation], times: Int, term: fn(Quotation) -> Int, row: Quotation) {
  require times >= 0

  claim copies(own, times).count_of(row) == times * own.count_of(row)
  claim copies(own, times).sum(term) == times * own.sum(term)
  claim copies(own, times).size == times * own.size

  if times > 0 { copies_add_up(own, times - 1, term, row) }
}

proof fn a_multiple_adds_up(
  many: [Quotation],
  own: [Quotation],
  times: Int,
  term: fn(Quotation) -> Int,
) {
  require is_multiple(many, own, times), own.size > 0

  claim many.sum(term) == times * own.sum(term) and many.size == times * own.size

  prove every it in many + copies(own, times) {
    many.count_of(it) == copies(own, times).count_of(it)
  } by {
    copies_add_up(own, times, term, it)
  }

  copies_add_up(own, times, term, own[0])
  permutation_sum(many, copies(own, times), term)
  permutation_size(many, copies(own, times))
}

proof fn scaling_keeps_a_quotient(total: Int, count: Int, times: Int) {
  require total >= 0, count > 0, times > 0

  claim times * total / (times * count) == total / count
  claim (times * total + times * count - 1) / (times * count) == (total + count - 1) / count
}

proof fn a_multiple_has_the_same_vote(
  many: [Quotation],
  own: [Quotation],
  times: Int,
  method: Method,
  year: Int,
  column: Column,
) {
  require is_multiple(many, own, times), own.size > 0, times == 1 or method.weighting == :by_writer

  claim vote(many, method, year, column) == vote(own, method, year, column)

  a_multiple_adds_up(many, own, times, it => if it.form == :older {
    portion(it.date(method.late_copies), year)
  } else {
    0
  })

  a_multiple_adds_up(many, own, times, it => if it.form == :newer {
    portion(it.date(method.late_copies), year)
  } else {
    0
  })

  scaling_keeps_a_quotient(parts(own, :older, method.late_copies, year), own.size, times)
  scaling_keeps_a_quotient(parts(own, :newer, method.late_copies, year), own.size, times)
}

proof fn a_multiple_holds_the_same_vote(
  many: [Quotation],
  own: [Quotation],
  times: Int,
  late_copies: LateCopies,
  start: Int,
  size: Int,
) {
  require is_multiple(many, own, times), own.size > 0, many.size <= size

  spec unit = exact_unit(size)
  claim vote_held(many, late_copies, start, unit) == vote_held(own, late_copies, start, unit)

  a_multiple_adds_up(
    many,
    own,
    times,
    it => census.share_held(it.date(late_copies), many.size, start, unit),
  )
  prove every it in own {
    census.share_held(it.date(late_copies), own.size, start, unit)
      == times * census.share_held(it.date(late_copies), many.size, start, unit)
  } by {
    census.more_quotations_have_less_each(
      it.date(late_copies),
      own.size,
      times,
      many.size,
      start,
      size,
    )
  }

  sum_scaled(
    own,
    times,
    it => census.share_held(it.date(late_copies), many.size, start, unit),
    it => census.share_held(it.date(late_copies), own.size, start, unit),
  )
}

// All the writers together.

proof fn each_writer_is_a_multiple(
  sheet: [Quotation],
  original: [Quotation],
  writer: Str,
  times: Int,
  name: Str,
) {
  require is_repeated(sheet, original, writer, times)

  claim is_multiple(
    written_by(sheet, name),
    written_by(original, name),
    if name == writer { times } else { 1 },
  )

  a_part_is_repeated_too(sheet, original, writer, times, it => it.writer == name)
}

proof fn the_same_writers_give_the_same_total(
  sheet: [Quotation],
  original: [Quotation],
  writer: Str,
  times: Int,
  term: fn([Quotation]) -> Int,
) {
  require is_repeated(sheet, original, writer, times)
  require every name in writers_in(original) {
    term(written_by(sheet, name)) == term(written_by(original, name))
  }

  claim writers_in(sheet).sum(name => term(written_by(sheet, name)))
    == writers_in(original).sum(name => term(written_by(original, name)))

  repeating_keeps_the_rows(sheet, original, writer, times)
  ledger.names_may_be_in_any_order(
    writers_in(sheet),
    writers_in(original),
    name => term(written_by(sheet, name)),
  )
}

proof fn repeating_keeps_the_tally(
  sheet: [Quotation],
  original: [Quotation],
  writer: Str,
  times: Int,
  method: Method,
  year: Int,
  column: Column,
) {
  require is_repeated(sheet, original, writer, times), times == 1 or method.weighting == :by_writer

  claim votes_in(sheet, method, year, column) == votes_in(original, method, year, column)

  prove every name in writers_in(original) {
    vote(written_by(sheet, name), method, year, column)
      == vote(written_by(original, name), method, year, column)
  } by {
    each_writer_is_a_multiple(sheet, original, writer, times, name)
    a_multiple_has_the_same_vote(
      written_by(sheet, name),
      written_by(original, name),
      if name == writer { times } else { 1 },
      method,
      year,
      column,
    )
  }

  the_same_writers_give_the_same_total(
    sheet,
    original,
    writer,
    times,
    own => vote(own, method, year, column),
  )
}

proof fn repeating_keeps_the_gaps(
  sheet: [Quotation],
  original: [Quotation],
  writer: Str,
  times: Int,
  late_copies: LateCopies,
  start: Int,
) {
  require is_repeated(sheet, original, writer, times)

  claim is_thin(sheet, late_copies, start) == is_thin(original, late_copies, start)

  spec size = sheet.size + original.size
  spec unit = exact_unit(size)
  prove every name in writers_in(original) {
    vote_held(written_by(sheet, name), late_copies, start, unit)
      == vote_held(written_by(original, name), late_copies, start, unit)
  } by {
    each_writer_is_a_multiple(sheet, original, writer, times, name)
    a_multiple_holds_the_same_vote(
      written_by(sheet, name),
      written_by(original, name),
      if name == writer { times } else { 1 },
      late_copies,
      start,
      size,
    )
  }

  the_same_writers_give_the_same_total(
    sheet,
    original,
    writer,
    times,
    own => vote_held(own, late_copies, start, unit),
  )
  census.a_larger_unit_will_do(sheet, late_copies, start, size)
  census.a_larger_unit_will_do(original, late_copies, start, size)
}

pub proof fn repeating_keeps_the_votes(
  sheet: [Quotation],
  original: [Quotation],
  writer: Str,
  times: Int,
  method: Method,
) {
  require is_repeated(sheet, original, writer, times), times == 1 or method.weighting == :by_writer

  claim have_same_votes(sheet, original, method)

  prove every year: Int {
    every column: Column {
      votes_in(sheet, method, year, column) == votes_in(original, method, year, column)
    }
  } by {
    repeating_keeps_the_tally(sheet, original, writer, times, method, year, :older)
    repeating_keeps_the_tally(sheet, original, writer, times, method, year, :newer)
    repeating_keeps_the_tally(sheet, original, writer, times, method, year, :writers)
  }

  prove every start: Int {
    is_thin(sheet, method.late_copies, start) == is_thin(original, method.late_copies, start)
  } by {
    repeating_keeps_the_gaps(sheet, original, writer, times, method.late_copies, start)
  }
}

// The table by half-century.

proof fn a_multiple_gives_a_period_the_same_vote(
  many: [Quotation],
  own: [Quotation],
  times: Int,
  form: Form,
  method: Method,
  from: Int,
  to: Int,
) {
  require is_multiple(many, own, times), own.size > 0, times == 1 or method.weighting == :by_writer

  claim writers_vote(many, form, method, from, to) == writers_vote(own, form, method, from, to)

  a_multiple_adds_up(many, own, times, it => if it.form == form {
    fine_part(it.date(method.late_copies), form, from, to)
  } else {
    0
  })

  scaling_keeps_a_quotient(fine_parts(own, form, method.late_copies, from, to), own.size, times)
}

pub proof fn repeating_keeps_a_periods_votes(
  sheet: [Quotation],
  original: [Quotation],
  writer: Str,
  times: Int,
  form: Form,
  method: Method,
  from: Int,
  to: Int,
) {
  require is_repeated(sheet, original, writer, times), times == 1 or method.weighting == :by_writer

  claim all_votes(sheet, form, method, from, to) == all_votes(original, form, method, from, to)

  prove every name in writers_in(original) {
    writers_vote(written_by(sheet, name), form, method, from, to)
      == writers_vote(written_by(original, name), form, method, from, to)
  } by {
    each_writer_is_a_multiple(sheet, original, writer, times, name)
    a_multiple_gives_a_period_the_same_vote(
      written_by(sheet, name),
      written_by(original, name),
      if name == writer { times } else { 1 },
      form,
      method,
      from,
      to,
    )
  }

  the_same_writers_give_the_same_total(
    sheet,
    original,
    writer,
    times,
    own => writers_vote(own, form, method, from, to),
  )
}

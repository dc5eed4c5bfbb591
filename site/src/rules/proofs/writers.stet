part of ledger

// Facts about any total that has a term for each writer.

// Two lists of names give the same total if every name that counts is in both.
pub proof fn names_may_be_in_any_order(a: [Text], b: [Text], term: fn(Text) -> Int) {
  require a.all_distinct(it => it), b.all_distinct(it => it)
  require every name in a { b.has(name) or term(name) == 0 }
  require every name in b { a.has(name) or term(name) == 0 }

  claim a.sum(term) == b.sum(term)

  prove every name in a {
    term(name) == b.sum(other => if other == name { term(name) } else { 0 })
  } by {
    a_name_is_listed_once(b, name, term(name))
  }

  prove every other in b {
    term(other) == a.sum(name => if other == name { term(name) } else { 0 })
  } by {
    a_name_is_listed_once(a, other, term(other))
  }

  sum_by_rows_or_columns(
    a,
    b,
    (name, other) => if other == name { term(name) } else { 0 },
    term,
    term,
  )
}

pub proof fn leaving_out_takes_one_term(
  quotations: [Quotation],
  writer: Str,
  term: fn([Quotation]) -> Int,
) {
  require every own in [
    written_by(quotations, writer),
    written_by(all_but(quotations, writer), writer),
  ] {
    own.size > 0 or term(own) == 0
  }

  spec others = all_but(quotations, writer)
  claim writers_in(others).sum(name => term(written_by(others, name)))
    == writers_in(quotations).sum(name => term(written_by(quotations, name)))
      - term(written_by(quotations, writer))

  prove every name in writers_in(quotations) {
    term(written_by(others, name))
      == term(written_by(quotations, name))
        - (if name == writer { term(written_by(quotations, writer)) } else { 0 })
  } by {
    others_keep_their_own(quotations, writer, name)
  }

  a_name_is_listed_once(writers_in(quotations), writer, term(written_by(quotations, writer)))
  others_keep_their_own(quotations, writer, writer)
  names_may_be_in_any_order(
    writers_in(others),
    writers_in(quotations),
    name => term(written_by(others, name)),
  )
}

proof fn others_keep_their_own(quotations: [Quotation], writer: Str, name: Str) {
  claim written_by(all_but(quotations, writer), name)
    == if name == writer { [] } else { written_by(quotations, name) }
}

proof fn one_writers_votes(
  quotations: [Quotation],
  writer: Str,
  method: Method,
  year: Int,
  column: Column,
) {
  spec own = written_by(quotations, writer)
  claim votes_in(all_but(quotations, writer), method, year, column)
    == votes_in(quotations, method, year, column) - votes_in(own, method, year, column)

  leaving_out_takes_one_term(quotations, writer, theirs => vote(theirs, method, year, column))
  leaving_out_takes_one_term(own, writer, theirs => vote(theirs, method, year, column))
}

proof fn a_difference_reads_right_in(
  rest: Ledger,
  all: Ledger,
  theirs: Ledger,
  quotations: [Quotation],
  writer: Str,
  method: Method,
  year: Int,
  column: Column,
) {
  require all.is_count_of(quotations, method),
    theirs.is_count_of(written_by(quotations, writer), method)
  require rest.is_difference(all, theirs)

  spec others = all_but(quotations, writer)
  claim rest.reading(year, column) == votes_in(others, method, year, column)

  spec nearest = min(max(year, all.first), all.first + all.entries.size - 1)
  reads_every_year(theirs, written_by(quotations, writer), method, nearest, column)
  one_writers_votes(quotations, writer, method, nearest, column)
  if year != nearest {
    empty_years_add_nothing(others, method, min(year, nearest), max(year, nearest), column)
  }
}

// Taking a writer's ledger from everyone's is the same as counting again without them.
pub proof fn a_difference_reads_right(
  rest: Ledger,
  all: Ledger,
  theirs: Ledger,
  quotations: [Quotation],
  writer: Str,
  method: Method,
) {
  require all.is_count_of(quotations, method),
    theirs.is_count_of(written_by(quotations, writer), method)
  require rest.is_difference(all, theirs)

  claim rest.reads_as(all_but(quotations, writer), method)

  prove every year: Int {
    every column: Column {
      rest.reading(year, column) == votes_in(all_but(quotations, writer), method, year, column)
    }
  } by {
    a_difference_reads_right_in(rest, all, theirs, quotations, writer, method, year, :older)
    a_difference_reads_right_in(rest, all, theirs, quotations, writer, method, year, :newer)
    a_difference_reads_right_in(rest, all, theirs, quotations, writer, method, year, :writers)
  }
}

part of coverage

proof fn a_writers_votes_come_away(
  kept: [Quotation],
  writer: Str,
  late_copies: LateCopies,
  start: Int,
  parts: Int,
) {
  claim votes_held(all_but(kept, writer), late_copies, start, parts)
    == votes_held(kept, late_copies, start, parts)
      - vote_held(written_by(kept, writer), late_copies, start, parts)

  ledger.leaving_out_takes_one_term(kept, writer, own => vote_held(own, late_copies, start, parts))
}

// Leaving a writer out never fills a gap, and makes none in years for which they have nothing.
proof fn leaving_out_only_takes_votes_away(
  kept: [Quotation],
  writer: Str,
  late_copies: LateCopies,
  start: Int,
) {
  spec own = written_by(kept, writer)
  spec was_silent = every it in own {
    it.date(late_copies).to < start or start + 25 <= it.date(late_copies).from
  }

  claim if was_silent or is_thin(kept, late_copies, start) {
    is_thin(all_but(kept, writer), late_copies, start) == is_thin(kept, late_copies, start)
  }

  spec exact = census.exact_unit(kept.size)
  prove not was_silent or every it in own {
    share_held(it.date(late_copies), own.size, start, exact) == 0
  }

  census.a_writer_holds_at_most_one_vote(own, late_copies, start, exact)
  a_writers_votes_come_away(kept, writer, late_copies, start, exact)
  census.a_larger_unit_will_do(kept, late_copies, start, kept.size)

  // The same unit serves for the other writers, so the two counts can be compared.
  census.a_larger_unit_will_do(all_but(kept, writer), late_copies, start, kept.size)
}

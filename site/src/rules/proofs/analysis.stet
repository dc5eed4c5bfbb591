part of analysis

import ../census

// The harm that the gap rule prevents, said without it: take any 25 years around a turning point
// that was dated, and any one writer. Somebody else has a counted quotation that may be from those
// years.
pub proof fn no_date_rests_on_one_writer(
  quotations: [Quotation],
  method: Method,
  smoothing: Smoothing,
  writer: Str,
  start: Int,
) {
  claim if Series(quotations, method, smoothing).turning.crossing is :dated(year)
      and start <= year < start + 25 {
    any it in quotations {
      date = it.date(method.late_copies)
      it.writer != writer
        and it.is_counted(method.late_copies)
        and date.from < start + 25
        and start <= date.to
    }
  }

  if start < years.first_year - 25 or start > years.last_year { return }
  spec kept = ledger.counted(quotations, method.late_copies)
  if every it in kept {
    it.writer == writer
      or start + 24 < it.date(method.late_copies).from
      or it.date(method.late_copies).to < start
  } {
    census.a_lone_writer_leaves_a_gap(kept, method.late_copies, writer, start)
  }
}

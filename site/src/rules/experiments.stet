// Ways to tamper with the evidence, to see what the findings will stand.
import ./ledger { all_but, counted, written_by }
import ./quotation { Quotation, most_quotations }
import ./repeats { is_repeated }
import ./years { Span, last_year }

pub const forgery_count = 200
const forgery_delay = 100

pub type Experiment =
  | duplicate(writer: Text)
  | leave_out(writer: Text)
  // Adds late copies, by as many new writers, that put the newer form in these years.
  | forge(years: Span, spelling: Text)
  | burn(Span)  // Removes everything that may have been composed or copied in these years.

pub fn tampered(quotations: [Quotation], experiment: Experiment) -> List<Quotation> {
  claim if experiment is :duplicate(writer) {
    result == quotations + written_by(quotations, writer)
      and is_repeated(result, quotations, writer, 2)
  }

  claim if experiment is :leave_out(writer) { result == all_but(quotations, writer) }
  claim if experiment is :forge(_, _) {
    counted(result, :set_aside) == counted(quotations, :set_aside)
      and result.size == quotations.size + 200
  }

  claim if experiment is :burn(span) { result == quotations.filter(it => not is_from(it, span)) }

  match experiment {
    :duplicate(writer) => quotations + quotations.filter(it => it.writer == writer)
    :leave_out(writer) => quotations.filter(it => it.writer != writer)
    :forge(span, spelling) =>
      quotations + forgeries(span, spelling, Set.of(quotations.filter_map(it => it.region)).keys())
    :burn(span) => quotations.filter(it => not is_burned(it, span))
  }
}

fn is_burned(quotation: Quotation, span: Span) -> Bool {
  claim result == is_from(quotation, span)

  (composing, copying) = (quotation.composing_years(), quotation.copying_years())
  prove every date in [composing, copying] {
    not date.overlaps(span) or may_be_from(quotation, max(date.from, span.from))
  }

  composing.overlaps(span) or copying.overlaps(span)
}

spec fn is_from(quotation: Quotation, span: Span) -> Bool {
  any year in span.from..=span.to { may_be_from(quotation, year) }
}

spec fn may_be_from(quotation: Quotation, year: Int) -> Bool {
  (quotation.composed.has(year) or quotation.copied.has(year)) and quotation.allows(year)
}

// `skipped` has the positions of the experiments that would have made too many quotations. One that
// fitted when it was tried may not once an earlier one is taken back.
pub data Aftermath { quotations: List<Quotation>, skipped: List<Int> }

pub fn after_all(quotations: [Quotation], experiments: [Experiment]) -> Aftermath {
  claim result.quotations.size <= max(quotations.size, most_quotations)

  var current = quotations.list(), skipped = List<Int>()
  for i, experiment in experiments {
    next = tampered(current, experiment)
    if next.size <= max(current.size, most_quotations) { current = next } else { skipped.push(i) }
  }

  Aftermath { quotations: current, skipped }
}

fn forgeries(span: Span, spelling: Str, regions: [Text]) -> List<Quotation> {
  claim result.size == forgery_count and every it in result { it.is_late_copy() }

  var forged = List<Quotation>()
  for i in 0..forgery_count {
    year = min(span.from + span.length() * i / forgery_count, last_year - forgery_delay)
    forged.push(Quotation {
      form: :newer,
      writer: "Forger {i + 1}",
      region: if regions.is_empty() { none } else { regions[i % regions.size] },
      composed: Span { from: year, to: year },
      copied: Span { from: year + forgery_delay, to: year + forgery_delay },
      spelling,
    })
  }

  forged
}

pub fn most_prolific(quotations: [Quotation]) -> Text? {
  (try quotations.group_by(it => it.writer).values().max_by(own => own.size))[0].writer
}

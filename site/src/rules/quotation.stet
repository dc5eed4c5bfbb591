// A quotation, and the years for which it counts as evidence.
import ./years { Span }

// A scribe who worked this long after the author may have put in his own generation's forms.
pub const late_copy_years = 50

// Beyond this, leaving out each writer in turn would stall the page for too long.
pub const most_quotations = 10_000

pub type Form = older | newer

// The dates are as they were written. In a writer's own manuscript, `copied` is the same as
// `composed`. No rule reads the fields from `spelling` on.
pub data Quotation {
  form: Form,
  writer: Text,
  region: Text?,  // An unplaced quotation has none, and counts only for the country.
  composed: Span,
  copied: Span,
  spelling: Text,
  text: Text = "",
  translation: Text = "",
  manuscript: Text? = none,
  composed_wording: Text? = none,  // Such as "c. 1350", if it wasn't typed as just its years.
  copied_wording: Text? = none,
} where composed.from <= copied.to

// Nothing is copied before it's composed, so each date limits the other.
pub spec fn Quotation.allows(self, year: Int) -> Bool { @composed.from <= year <= @copied.to }

pub fn Quotation.is_original(self) -> Bool { @copied == @composed }

pub fn Quotation.is_late_copy(self) -> Bool {
  claim result == (@copied != @composed and @copied.to - @composed.from > 50)

  is_copied_late(@composed, @copied)
}

// Where the dates are ranges, a copy is late if any reading of them makes it so.
pub fn is_copied_late(composed: Span, copied: Span) -> Bool {
  copied != composed and copied.to - composed.from > late_copy_years
}

// The two dates, less the years that the other rules out. They're read in the hottest loop, so a
// span is only built where it differs.
pub fn Quotation.composing_years(self) -> Span {
  if @composed.to <= @copied.to { @composed } else { Span { ..@composed, to: @copied.to } }
}

pub fn Quotation.copying_years(self) -> Span {
  if @composed.from <= @copied.from { @copied } else { Span { ..@copied, from: @composed.from } }
}

pub table LateCopies | label: Str {
  set_aside          | "Set aside"
  by_composition     | "Date by composition"
  by_copy            | "Date by the copy"
}

pub fn Quotation.is_counted(self, late_copies: LateCopies) -> Bool {
  claim result == not (late_copies == :set_aside and @is_late_copy())

  late_copies != :set_aside or not @is_late_copy()
}

pub fn Quotation.date(self, late_copies: LateCopies) -> Span {
  spec written = if late_copies == :by_copy and @is_late_copy() { @copied } else { @composed }
  claim every year: Int { result.has(year) == (written.has(year) and @allows(year)) }

  if late_copies == :by_copy and @is_late_copy() { @copying_years() } else { @composing_years() }
}

pub fn years_covered(quotations: [Quotation], late_copies: LateCopies) -> Span? {
  claim (result is none) == quotations.is_empty()
  claim if result is some(span) { is_cover(span, quotations, late_copies) }

  var covered = (try quotations.first()).date(late_copies)
  for quotation in quotations {
    date = quotation.date(late_copies)
    covered = Span { from: min(covered.from, date.from), to: max(covered.to, date.to) }
  }

  covered
}

pub spec fn is_cover(span: Span, quotations: [Quotation], late_copies: LateCopies) -> Bool {
  (every it in quotations {
    span.from <= it.date(late_copies).from and it.date(late_copies).to <= span.to
  })
    and (any it in quotations { it.date(late_copies).from == span.from })
    and (any it in quotations { it.date(late_copies).to == span.to })
}

// Short ways to write quotations in tests.
import ./quotation { Form, Quotation }
import ./years { Span }

pub fn span(text: Str) -> Span { Span.read(text) else panic("that isn't a span") }

pub fn quote(writer: Str, form: Form, date: Str, region: Str = "North") -> Quotation {
  Quotation { form, writer, region, composed: span(date), copied: span(date) }
}

pub fn copied_in(quotation: Quotation, date: Str) -> Quotation {
  Quotation { ..quotation, copied: span(date) }
}

pub type Few = Int where 0 <= it <= 11
pub type Offset = Int where 0 <= it <= 90

// A generated quotation. There are few writers and years to choose from, so that they overlap.
pub data Sketch {
  writer: Few,
  form: Form,
  is_northern: Bool,
  start: Offset,
  length: Few,
  delay: Offset,
}

pub fn sketched(sketches: [Sketch]) -> List<Quotation> {
  sketches.map(it => {
    (from, to) = (1400 + it.start, 1400 + it.start + 4 * it.length)
    region = if it.is_northern { "North" } else { "South" }
    original = quote("Writer {it.writer}", it.form, "{from}-{to}", region: region)
    copied_in(original, "{from + it.delay}-{to + it.delay}")
  })
}

// A different writer for every year of `span`, each with one exactly dated quotation.
pub fn yearly(form: Form, years: Str, region: Str = "North") -> List<Quotation> {
  dates = span(years)
  List.filled_by(dates.length(), i => {
    year = dates.from + i
    quote("{region} {form.name} {year}", form, "{year}", region: region)
  })
}

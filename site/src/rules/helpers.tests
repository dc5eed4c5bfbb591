// Short ways to write quotations in tests.
import ./quotation { Form, Quotation }
import ./years { Span }

pub fn span(text: Str) -> Span { Span.read(text) else panic("that isn't a span") }

pub fn quote(writer: Str, form: Form, date: Str, region: Str = "North") -> Quotation {
  Quotation { form, writer, region, composed: span(date), copied: span(date) }
}

pub fn copied_in(quotation: Quotation, date: Str) -> Quotation {
  Quotation { ..quotation, copied: span(date) }
}

pub type Few = Int where 0 <= it <= 11
pub type Offset = Int where 0 <= it <= 90

// A generated quotation. There are few writers and years to choose from, so that they overlap.
pub data Sketch {
  writer: Few,
  form: Form,
  is_northern: Bool,
  start: Offset,
  length: Few,
  delay: Offset,
}

pub fn sketched(sketches: [Sketch]) -> List<Quotation> {
  sketches.map(it => {
    (from, to) = (1400 + it.start, 1400 + it.start + 4 * it.length)
    region = if it.is_northern { "North" } else { "South" }
    original = quote("Writer {it.writer}", it.form, "{from}-{to}", region: region)
    copied_in(original, "{from + it.delay}-{to + it.delay}")
  })
}

// A different writer for every year of `span`, each with one exactly dated quotation.
pub fn yearly(form: Form, years: Str, region: Str = "North") -> List<Quotation> {
  dates = span(years)
  List.filled_by(dates.length(), i => {
    year = dates.from + i
    quote("{region} {form.name} {year}", form, "{year}", region: region)
  })
}

// For each (some, all), a writer with `all` quotations, of which `some` are from 1400 and the rest
// from 900.
fn fractions_of_votes(fractions: [(Int, Int)]) -> List<Quotation> {
  fractions.flat_map(((part, all)) => {
    List.filled_by(all, i => quote("Writer of {all}", :older, if i < part { "1400" } else { "900" }))
  })
}

// In 1400, these come to two votes less 1/16,450,969,291,901.
pub fn a_hair_under_two_votes() -> List<Quotation> {
  fractions_of_votes([(18, 29), (2, 31), (3, 37), (10, 41), (20, 43), (6, 53), (14, 67), (16, 79)])
}

// And these come to two votes and 1/17,787,435,718,411.
pub fn a_hair_over_two_votes() -> List<Quotation> {
  fractions_of_votes([(2, 29), (9, 31), (19, 37), (12, 41), (23, 43), (11, 53), (3, 59), (4, 97)])
}

// So many different writers, each with one quotation of this date.
pub fn crowd(count: Int, form: Form, date: Str, region: Str = "North") -> List<Quotation> {
  List.filled_by(count, i => quote("{region} {form.name} {date} {i}", form, date, region: region))
}

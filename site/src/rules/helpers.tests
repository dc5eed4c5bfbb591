// Short ways to write quotations in tests.
import ./quotation { Form, Quotation }
import ./years { Span }

pub fn span(text: Str) -> Span { Span.read(text) else panic("that isn't a span") }

pub fn quote(writer: Str, form: Form, date: Str, region: Str = "North") -> Quotation {
  Quotation { form, writer, region, composed: span(date), copied: span(date) }
}

pub fn copied_in(quotation: Quotation, date: Str) -> Quotation {
  Quotation { ..quotation, copied: span(date) }
}

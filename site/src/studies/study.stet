// One word's two forms, and the quotations that show them.
import ../rules/quotation { Form, Quotation }

// Beyond this, leaving out each writer in turn would stall the page for too long.
pub const most_quotations = 10_000

pub data Study { older: Text, newer: Text, about: Text, quotations: List<Quotation> }

pub fn Study.word(self, form: Form) -> Str {
  match form {
    :older => @older
    :newer => @newer
  }
}

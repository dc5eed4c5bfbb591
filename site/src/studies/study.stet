// One word's two forms, and the quotations that show them.
import ../rules/quotation { Form, Quotation }

pub data Study { older: Text, newer: Text, about: Text, quotations: List<Quotation> }

pub fn Study.word(self, form: Form) -> Str {
  match form {
    :older => @older
    :newer => @newer
  }
}

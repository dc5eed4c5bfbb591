// One word's two forms, and the quotations that show them.
import ../rules/quotation { Form, Quotation }
import ./spellings { Mark }

// `older` and `newer` are the spellings that name the two forms, and `others` has the rest.
pub data Study {
  older: Text,
  newer: Text,
  about: Text,
  quotations: List<Quotation>,
  others: Map<Text, Mark> = Map(),
}

pub fn Study.word(self, form: Form) -> Str {
  match form {
    :older => @older
    :newer => @newer
  }
}

pub fn Study.spelling(self, quotation: Quotation) -> Text {
  quotation.spelling else @word(quotation.form)
}

// One word's two forms, and the quotations that show them.
import ../rules/quotation { Form, Quotation }
import ./spellings { Mark }

// `older` and `newer` are the spellings that name the two forms, and `others` has the rest. `rows`
// is in the sheet's order, and includes those that are marked neither, whose form means nothing.
pub data Study {
  older: Text,
  newer: Text,
  about: Text,
  rows: List<Quotation>,
  others: Map<Text, Mark> = Map(),
}

// All that's measured, drawn or experimented on.
pub fn Study.evidence(self) -> List<Quotation> {
  claim result
    == @rows.filter(it => not (it.spelling is some(word) and @others.get(word) == :neither))

  @rows.filter(it => @mark(it) != :neither)
}

pub fn Study.uncounted(self) -> List<Quotation> { @rows.filter(it => @mark(it) == :neither) }

pub fn Study.mark(self, row: Quotation) -> Mark {
  if row.spelling is some(word) and @others.get(word) == :neither { return :neither }
  if row.form == :older { :older } else { :newer }
}

pub fn Study.word(self, form: Form) -> Str {
  match form {
    :older => @older
    :newer => @newer
  }
}

pub fn Study.spelling(self, quotation: Quotation) -> Text {
  quotation.spelling else @word(quotation.form)
}

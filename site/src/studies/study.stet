// One word's two forms, and the quotations that show them.
import ../rules/quotation { Form, Quotation }
import ./spellings { Mark, pair_marks }

// `older` and `newer` are the spellings that name the two forms. A row's mark is that of its
// spelling in `marks`, which has those two as well. `rows` is in the sheet's order, and includes
// those that are marked neither, whose form is never read.
pub data Study {
  older: Text,
  newer: Text,
  about: Text,
  rows: List<Quotation>,
  marks: Map<Text, Mark>,
}

// A study in which each form has just one spelling.
pub fn Study.of_pair(older: Str, newer: Str, about: Str, take rows: List<Quotation>) -> Study {
  Study { older, newer, about, rows, marks: pair_marks(older, newer) }
}

pub fn Study.mark(self, row: Quotation) -> Mark {
  @marks.get(row.spelling) else panic("each of a study's spellings is marked")
}

// All that's measured, drawn or experimented on.
pub fn Study.evidence(self) -> List<Quotation> {
  claim result == @rows.filter(it => @marks.get(it.spelling) != :neither)

  @rows.filter(it => @mark(it) != :neither)
}

pub fn Study.uncounted(self) -> List<Quotation> { @rows.filter(it => @mark(it) == :neither) }

pub fn Study.word(self, form: Form) -> Str {
  match form {
    :older => @older
    :newer => @newer
  }
}

// The spellings that don't name a form.
pub fn Study.other_spellings(self) -> List<Text> {
  @marks.keys().filter(it => it != @older and it != @newer)
}

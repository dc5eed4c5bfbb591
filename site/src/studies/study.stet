// One word's two forms, and the quotations that show them.
import ../rules/ledger { Ledger }
import ../rules/quotation { Form, Quotation }
import ../rules/votes { Method }
import ../rules/years { first_year, last_year }
import ./names { spelling_key }

pub data Study { older: Text, newer: Text, about: Text, quotations: List<Quotation> }

pub fn Study.word(self, form: Form) -> Str {
  match form {
    :older => @older
    :newer => @newer
  }
}

// The study's own spelling of a word, if that's one of its two forms.
pub fn Study.spelling(self, word: Str) -> Text? {
  [@older, @newer].first_where(it => spelling_key(it) == spelling_key(word))
}

pub fn Study.with_newer(self, word: Str) -> Study {
  if @spelling(word) != @older { return self }
  quotations =
    @quotations.map(it => Quotation { ..it, form: if it.form == :older { :newer } else { :older } })
  Study { ..self, older: @newer, newer: @older, quotations }
}

// The form whose votes fall later on average. Going by votes keeps a prolific writer or a late copy
// from turning the change round. If the votes can't say, it's the later in the alphabet, so that it
// never depends on which row comes first.
pub fn Study.likely_newer(self) -> Text {
  is_alphabetical = spelling_key(@older) < spelling_key(@newer)
  @with_newer(if is_alphabetical { @newer } else { @older }).later_by_votes()
}

fn Study.later_by_votes(self) -> Text {
  ledger = Ledger(@quotations, Method {})
  var older_years = 0.0, newer_years = 0.0
  for year in first_year..=last_year {
    tally = ledger.between(year, year)
    older_years += F64(year * tally.older)
    newer_years += F64(year * tally.newer)
  }

  total = ledger.total()
  if older_years * F64(total.newer) > newer_years * F64(total.older) { @older } else { @newer }
}

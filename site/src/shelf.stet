// The studies that can be opened: the samples, and one of the scholar's own, which the browser
// keeps.
import json { Json }
import storage
import ./desk
import ./studies/decisions { Decision, decisions_in }
import ./studies/marking { marked, study_of }
import ./studies/older_studies
import ./studies/samples { Sample }
import ./studies/sheet { Sheet, read_kept_sheet }
import ./studies/spellings { Spelling }

pub type Choice = sample(Sample) | own

// The sheet is kept as it was typed, so that it can be corrected. `newer` is for the page as it was
// before there were marks, and is all that a study from then has.
pub data Saved { sheet: Text = "", newer: Text = "", marks: List<Decision> = [] }
Saved is Json

live slot = storage.slot("own-study", Saved {}, on.outside_change: desk.reopen_own())

pub live saved = @slot.value
pub live is_unkept = @slot.has_failed
live contents = opened(@saved)
pub live own = if @contents is some((sheet, spellings)) { study_of(sheet, spellings) } else { none }
pub live decisions = if @contents is some((_, spellings)) { decisions_in(spellings) } else { [] }

pub live choices =
  Sample.all.map(it => Choice.sample(it)) + (if @own is none { [] } else { [Choice.own] })

// A study is its sheet, read again, with the marks that were kept.
fn opened(kept: Saved) -> (Sheet, List<Spelling>)? {
  if kept.sheet.is_empty() { return none }
  if kept.marks.is_empty() {
    return older_studies.from_before_marks(kept.sheet, kept.newer)
  }

  sheet = read_kept_sheet(kept.sheet) catch _ { return none }
  if older_studies.is_from_when_long_s_was_s(sheet, kept.marks) {
    return (sheet, older_studies.from_when_long_s_was_s(sheet, kept.marks))
  }

  (sheet, marked(sheet, kept.marks))
}

pub fn keep(kept: Saved) { @slot.set(kept) }

// The studies that can be opened: the samples, and one of the scholar's own, which the browser
// keeps.
import json { Json }
import storage
import ./desk
import ./studies/marking { marked, study_of }
import ./studies/samples { Sample }
import ./studies/sheet { read_sheet }
import ./studies/spellings { Decision }
import ./studies/study { Study }

pub type Choice = sample(Sample) | own

// The sheet is kept as it was typed, so that it can be corrected. One that was kept before there
// were marks has only `newer`.
pub data Saved { sheet: Text = "", newer: Text = "", marks: List<Decision> = [] }
Saved is Json

live slot = storage.slot("own-study", Saved {}, on.outside_change: desk.reopen_own())

pub live saved = @slot.value
pub live is_unkept = @slot.has_failed
pub live own = study_in(@saved)

pub live choices =
  Sample.all.map(it => Choice.sample(it)) + (if @own is none { [] } else { [Choice.own] })

fn study_in(kept: Saved) -> Study? {
  sheet = read_sheet(kept.sheet) catch _ { return none }
  study_of(sheet, marked(sheet, kept.decisions()))
}

pub fn Saved.decisions(self) -> List<Decision> {
  if @marks.is_empty() and not @newer.is_empty() { [Decision { word: @newer, mark: :newer }] } else { @marks }
}

pub fn keep(kept: Saved) { @slot.set(kept) }

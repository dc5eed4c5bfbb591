// The studies that can be opened: the samples, and one of the scholar's own, which the browser
// keeps.
import json { Json }
import storage
import ./desk
import ./studies/samples { Sample }
import ./studies/sheet { read_sheet }
import ./studies/study { Study }

pub type Choice = sample(Sample) | own

// The sheet is kept as it was typed, so that it can be corrected.
pub data Saved { sheet: Text = "", newer: Text = "" }
Saved is Json

live slot = storage.slot("own-study", Saved {}, on.outside_change: desk.reopen_own())

pub live saved = @slot.value
pub live is_unkept = @slot.has_failed
pub live own = study_of(@saved)

pub live choices =
  Sample.all.map(it => Choice.sample(it)) + (if @own is none { [] } else { [Choice.own] })

fn study_of(kept: Saved) -> Study? {
  sheet = read_sheet(kept.sheet) catch _ { return none }
  sheet.study.with_newer(kept.newer)
}

pub fn keep(kept: Saved) { @slot.set(kept) }

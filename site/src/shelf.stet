// The studies that can be opened: the samples, and one of the scholar's own, which the browser
// keeps.
import json { Json }
import storage
import ./desk
import ./studies/marking { marked, study_of }
import ./studies/names { spelling_key }
import ./studies/samples { Sample }
import ./studies/sheet { Sheet, read_sheet }
import ./studies/spellings { Decision, Spelling, decisions_in }

pub type Choice = sample(Sample) | own

// The sheet is kept as it was typed, so that it can be corrected. `newer` is for the page as it was
// before there were marks, and is all that a study from then has.
pub data Saved { sheet: Text = "", newer: Text = "", marks: List<Decision> = [] }
Saved is Json

live slot = storage.slot("own-study", Saved {}, on.outside_change: desk.reopen_own())

pub live saved = @slot.value
pub live is_unkept = @slot.has_failed
live contents = opened(@saved)
pub live own = if @contents is some((sheet, spellings)) { study_of(sheet, spellings) } else { none }
pub live decisions = if @contents is some((_, spellings)) { decisions_in(spellings) } else { [] }

pub live choices =
  Sample.all.map(it => Choice.sample(it)) + (if @own is none { [] } else { [Choice.own] })

fn opened(kept: Saved) -> (Sheet, List<Spelling>)? {
  if kept.marks.is_empty() { return opened_without_marks(kept) }
  sheet = read_sheet(kept.sheet) catch _ { return none }
  (sheet, marked(sheet, kept.marks))
}

// The page used to ignore these two columns, so nothing in them may lock the scholar out now.
fn opened_without_marks(kept: Saved) -> (Sheet, List<Spelling>)? {
  new_columns: List<Text> = ["counts as", "manuscript"]
  for count in 0..=new_columns.size {
    sheet = read_sheet(kept.sheet, ignoring: new_columns[..count]) catch _ { continue }
    return (
      sheet,
      sheet.spellings.map(it => {
        Spelling {
          ..it,
          mark: if spelling_key(it.word) == spelling_key(kept.newer) { :newer } else { :older },
        }
      }),
    )
  }

  none
}

pub fn keep(kept: Saved) { @slot.set(kept) }

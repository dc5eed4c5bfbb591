// The studies that can be opened: the samples, and one of the scholar's own, which the browser
// keeps.
import json { Json }
import storage
import ./desk
import ./rules/quotation { most_quotations }
import ./studies/decisions { Decision, decisions_in }
import ./studies/marking { marked, study_of }
import ./studies/names { name_key }
import ./studies/samples { Sample }
import ./studies/sheet { Sheet, read_sheet }
import ./studies/spellings { Spelling }

pub type Choice = sample(Sample) | own

// The sheet is kept as it was typed, so that it can be corrected. `newer` is for the page as it was
// before there were marks, and is all that a study from then has.
pub data Saved { sheet: Text = "", newer: Text = "", marks: List<Decision> = [] }
Saved is Json

live slot = storage.slot("own-study", Saved {}, on.outside_change: desk.reopen_own())

pub live saved = @slot.value
pub live is_unkept = @slot.has_failed
live contents = opened(@saved)
pub live own = if @contents is some((sheet, spellings)) { study_of(sheet, spellings) } else { none }
pub live decisions = if @contents is some((_, spellings)) { decisions_in(spellings) } else { [] }

pub live choices =
  Sample.all.map(it => Choice.sample(it)) + (if @own is none { [] } else { [Choice.own] })

fn opened(kept: Saved) -> (Sheet, List<Spelling>)? {
  if kept.marks.is_empty() { return opened_without_marks(kept) }
  sheet = read_kept(kept) catch _ { return none }
  (sheet, marked(sheet, kept.marks + shared_marks(sheet, kept.marks)))
}

// The page used to compare spellings as it does names, so one that was kept, such as "ſva", may now
// be several. Those mustn't take the study past the limit on spellings.
fn read_kept(kept: Saved, ignoring: [Text] = []) -> Sheet {
  read_sheet(kept.sheet, ignoring: ignoring, spelling_limit: most_quotations)
}

// And each of them has the mark that they shared.
fn shared_marks(sheet: Sheet, marks: [Decision]) -> List<Decision> {
  by_name = Map.of(marks, it => (name_key(it.word), it))
  sheet.spellings.filter_map(it => Decision { ..try by_name.get(name_key(it.word)), word: it.word })
}

// The page used to ignore these two columns, so nothing in them may lock the scholar out now.
fn opened_without_marks(kept: Saved) -> (Sheet, List<Spelling>)? {
  new_columns: List<Text> = ["counts as", "manuscript"]
  for count in 0..=new_columns.size {
    sheet = read_kept(kept, ignoring: new_columns[..count]) catch _ { continue }
    return (
      sheet,
      sheet.spellings.map(it => {
        Spelling {
          ..it,
          mark: if name_key(it.word) == name_key(kept.newer) { :newer } else { :older },
        }
      }),
    )
  }

  none
}

pub fn keep(kept: Saved) { @slot.set(kept) }

// Opens the two kinds of study that earlier versions of the page kept.
import ./decisions { Decision, decision_on }
import ./marking { marked }
import ./names { name_key }
import ./sheet { Sheet, read_kept_sheet }
import ./spellings { Spelling }

// A study from before there were marks has only its newer form, which was compared as a name is.
pub fn from_before_marks(text: Str, newer: Str) -> (Sheet, List<Spelling>)? {
  // The page then ignored these two columns, so nothing in them may lock the scholar out now.
  new_columns: List<Text> = ["counts as", "manuscript"]
  for count in 0..=new_columns.size {
    sheet = read_kept_sheet(text, ignoring: new_columns[..count]) catch _ { continue }
    spellings = sheet.spellings.map(it => Spelling {
      ..it,
      mark: if name_key(it.word) == name_key(newer) { :newer } else { :older },
    })

    return (sheet, spellings)
  }

  none
}

// The page once compared spellings as it does names, so one that it kept, such as "ſva", may now be
// several, and `read_kept_sheet` lets those pass the limit. Only such a study has a spelling with
// no mark of its own.
pub fn is_from_when_long_s_was_s(sheet: Sheet, marks: [Decision]) -> Bool {
  sheet.spellings.any(it => decision_on(it, marks) is none)
}

// Each such spelling has the mark that it shared.
pub fn from_when_long_s_was_s(sheet: Sheet, marks: [Decision]) -> List<Spelling> {
  by_name = Map.of(marks, it => (name_key(it.word), it))
  marked(sheet, sheet.spellings.filter_map(it => {
    decision = decision_on(it, marks) else try by_name.get(name_key(it.word))
    Decision { ..decision, word: it.word }
  }))
}

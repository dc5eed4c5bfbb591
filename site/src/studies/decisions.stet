// The marks that the scholar gives in the dialog, and when they overrule a sheet's "counts as".
import json { Json }
import ./names { name_key, spelling_key }
import ./spellings { Mark, Spelling }

// A mark that the scholar has given, and the one that the sheet gave at the time.
pub data Decision { word: Text, mark: Mark, written: Mark? = none }
pub Decision is Json

// A decision overrules only the mark that it was made against. Any other mark in the sheet is news,
// and takes its place.
fn Decision.holds_against(self, written: Mark?) -> Bool { written is none or written == @written }

// Only the first decision about a spelling counts.
pub fn decision_on(spelling: Spelling, decisions: [Decision]) -> Decision? {
  wanted = spelling_key(spelling.word)
  decisions.first_where(it => spelling_key(it.word) == wanted)
}

pub fn decided(spelling: Spelling, decisions: [Decision]) -> Spelling {
  mark: Mark? = match decision_on(spelling, decisions) {
    some(decision) if decision.holds_against(spelling.written) => decision.mark
    else => spelling.written
  }

  Spelling { ..spelling, mark }
}

pub fn decisions_in(spellings: [Spelling]) -> List<Decision> {
  spellings.filter_map(it => Decision { word: it.word, mark: try it.mark, written: it.written })
}

// Changing one mark leaves the others as they were shown, even those that were only suggested.
pub fn after_deciding(
  decision: Decision,
  shown: [Spelling],
  earlier: [Decision],
) -> List<Decision> {
  those_that_count([decision] + decisions_in(shown) + earlier)
}

// A sheet that's brought in whole arrives with its own marks, even those that were overruled. So
// each decision forgets the mark that it was made against, which makes every mark in the sheet news
// to it. It still holds for a spelling that the sheet leaves blank.
pub fn overruling_nothing(decisions: [Decision]) -> List<Decision> {
  those_that_count(decisions).map(it => Decision { ..it, written: none })
}

// Whether a paste is taken for a whole sheet that has marks. README.md lists how that goes wrong.
pub fn is_marked_sheet(pasted: Str) -> Bool { name_key(pasted.cut('\n').0).contains("counts as") }

fn those_that_count(decisions: [Decision]) -> List<Decision> {
  decisions.group_by(it => spelling_key(it.word)).map((_, alike) => alike[0])
}

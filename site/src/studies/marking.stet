// Turns a sheet into a study, by the marks on its spellings.
import ../rules/ledger { Ledger }
import ../rules/votes { Method }
import ../rules/years { first_year, last_year }
import ./decisions { Decision, decided }
import ./names { name_key, spelling_key }
import ./rows { Row, quotations_of }
import ./sheet { Sheet }
import ./spellings { Spelling, can_be_measured, pair_marks, side_name }
import ./study { Study }

// The sheet's spellings, with their marks. Only a pair of spellings gets any by suggestion.
pub fn marked(sheet: Sheet, decisions: [Decision]) -> List<Spelling> {
  // No mark comes from nothing: unless one was given, every spelling has votes to be judged by.
  claim if (every it in sheet.spellings { decided(it, decisions).mark is none })
      and (any it in result { it.mark is not none }) {
    every spelling in sheet.spellings {
      any it in sheet.rows { it.spelling == spelling.word and not it.is_late_copy() }
    }
  }

  spellings = sheet.spellings.map(it => decided(it, decisions))
  [first, second] = spellings else return spellings
  is_first_newer = match (first.mark, second.mark) {
    (none, none) if has_votes(sheet, first) and has_votes(sheet, second) =>
      likely_newer(sheet.rows, first.word, second.word) == first.word
    (some(:newer), none) | (none, some(:older)) => true
    (some(:older), none) | (none, some(:newer)) => false
    else => return spellings
  }

  [
    Spelling { ..first, mark: if is_first_newer { :newer } else { :older } },
    Spelling { ..second, mark: if is_first_newer { :older } else { :newer } },
  ]
}

// Late copies have no say in the suggestion, whatever the scholar has chosen to do with them.
fn has_votes(sheet: Sheet, spelling: Spelling) -> Bool {
  sheet.rows.any(it => it.spelling == spelling.word and not it.is_late_copy())
}

// The form whose votes fall later on average. Going by votes keeps a prolific writer or a late copy
// from turning the change round. If the votes can't say, it's the later by character codes, so that
// it never depends on which row comes first. That's not the alphabet that `side_name` goes by,
// since here "ég" comes after "jeg". A long s is taken as an s, unless that's all the difference.
fn likely_newer(rows: [Row], a: Str, b: Str) -> Text {
  is_in_order = (name_key(a), spelling_key(a)) < (name_key(b), spelling_key(b))
  (older, newer) = if is_in_order { (a, b) } else { (b, a) }
  ledger = Ledger(quotations_of(rows, pair_marks(older, newer)), Method {})
  var older_years = 0.0, newer_years = 0.0
  for year in first_year..=last_year {
    tally = ledger.between(year, year)
    older_years += F64(year * tally.older)
    newer_years += F64(year * tally.newer)
  }

  total = ledger.total()
  if older_years * F64(total.newer) > newer_years * F64(total.older) { older } else { newer }
}

pub fn study_of(sheet: Sheet, spellings: [Spelling]) -> Study? {
  claim (result is not none)
    == ((every it in spellings { it.mark is not none })
      and (any it in spellings { it.mark == :older })
      and (any it in spellings { it.mark == :newer }))

  if not can_be_measured(spellings) { return none }
  (older, newer) = (try side_name(spellings, :older), try side_name(spellings, :newer))
  marks = Map.of(spellings, it => (it.word, it.mark else panic("every spelling is marked")))
  about = "Your own quotations, which stay in this browser."
  Study { older, newer, about, rows: quotations_of(sheet.rows, marks), marks }
}

import unicode
import ../rules/years { Year }
import ./sheet { read_sheet, write_study }
import ./spellings { Mark }

// Each entry is a spelling and its writer.
fn sheet_of(entries: [Text]) -> Sheet {
  read_sheet("form,writer,region,composed{entries.map(it => "\n{it},N,1400").join("")}")
}

// The name of the newer side, when every spelling but "old" is on it.
fn newer_name(entries: [Text]) -> Text? {
  sheet = sheet_of(["old,Ari"] + entries)
  spellings = sheet.spellings.map(it => Spelling {
    ..it,
    mark: if it.word == "old" { :older } else { :newer },
  })

  study_of(sheet, spellings)?.newer
}

test "a side is named by the spelling that the most writers use, and not by the most rows" {
  expect newer_name(["eg,Ari", "eg,ARI", "eg,?", "eg,anon", "ég,Björn", "ég,Einar", "Ég,Jón"])
    == "ég"
}

test "a tie for a side's name goes to the first in the Icelandic alphabet, whichever row is first" {
  (first, second) = each(
    ("eg", "ég"),
    ("ek", "ég"),
    ("ég", "jeg"),
    ("ec", "Ek"),
    ("e.", "ea"),
    ("maðr", "mannr"),
    ("þú", "æ"),
    ("ök", "ǫk"),
    ("ſva", "svo"),
    ("sva", "ſva"),
  )
  expect newer_name(["{first},Ari", "{second},Jón"]) == first
  expect newer_name(["{second},Jón", "{first},Ari"]) == first
}

test "more than two spellings come unmarked, and a decision marks only its own" {
  sheet = sheet_of(["ek,Ari", "eg,Ari", "ég,Ari"])
  expect marked(sheet, []).map(it => it.mark) == [none, none, none]
  spellings =
    marked(sheet, [Decision { word: "EG", mark: :newer }, Decision { word: "ek", mark: :older }])
  expect spellings.map(it => it.mark) == [:older, :newer, none]
  expect study_of(sheet, spellings) is none
}

test "if one of two spellings has a side, the other gets the other" {
  sheet = sheet_of(["ek,Ari", "eg,Ari"])
  (word, mark) = (each("ek", "eg"), each(Mark.older, Mark.newer))
  study = study_of(sheet, marked(sheet, [Decision { word, mark }])) else panic("both are marked")
  expect (if mark == :older { study.older } else { study.newer }) == word
}

type Word = ek | ec | eg | e
type Name = jon | capitals | blank | other
data Entry { word: Word, writer: Name, region: Name, manuscript: Name, year: Year }

table typed(name: Name) -> Str {
  :jon      => "Jón"
  :capitals => "JÓN"
  :blank    => ""
  :other    => "Ari"
}

const every_mark = [
  Decision { word: "ek", mark: :older },
  Decision { word: "ec", mark: :older },
  Decision { word: "eg", mark: :newer },
  Decision { word: "e", mark: :neither },
]

fn study_with(entries: [Entry]) -> Study {
  lines = entries.map(
    it => "{it.word.name},{typed(it.writer)},{typed(it.region)},c. {it.year},{typed(it.manuscript)}\n"
  )
  sheet =
    read_sheet("form,writer,region,composed,manuscript\n{lines.join("")}ek,A,N,1300,\neg,B,N,1400,")
  study_of(sheet, marked(sheet, every_mark)) else panic("every spelling is marked")
}

test "rows marked neither leave just what deleting them would, even in how names are spelled" (
  entries: List<Entry>,
) {
  (study, deleted) = (study_with(entries), study_with(entries.filter(it => it.word != :e)))
  expect study.evidence() == deleted.rows
  expect (study.older, study.newer) == (deleted.older, deleted.newer)
  expect study.uncounted().size == entries.count(it => it.word == :e)
}

test "a download is the same study, whatever marks its spellings had in the other browser" (
  entries: List<Entry>,
  theirs: List<(Word, Mark)>,
) {
  study = study_with(entries)
  sheet = read_sheet(write_study(study))
  kept = theirs.map(((word, mark)) => Decision { word: word.name, mark })
  expect study_of(sheet, marked(sheet, kept)) == study
}

test "any two letters that differ in lower case make two spellings, each with its own mark" {
  // Folding a letter's case is what's likeliest to confuse it with others.
  for code in 0x41..0x1_0000 {
    letter = "{Char.of(code) else continue}"
    folded = unicode.fold_full(letter)
    if folded == letter { continue }
    (first, second) = ("a{letter}a", "a{folded}a")
    sheet =
      read_sheet("form,writer,region,composed\n{first},A,N,1400\n{second},A,N,1400\nx,A,N,1400")
    is_same = unicode.nfc(unicode.lower(first)) == unicode.nfc(unicode.lower(second))
    spellings = marked(sheet, [
      Decision { word: first, mark: :older },
      Decision { word: second, mark: :newer },
    ])
    if is_same {
      expect spellings[0].word == first and spellings[0].rows == 2
    } else {
      expect spellings.map(it => (it.word, it.mark))
        == [(first, :older), (second, :newer), ("x", none)]
    }
  }
}

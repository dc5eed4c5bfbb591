// A sheet's spellings, and which form each is marked as.
import json { Json }
import unicode
import ./names { name_key, spelling_key }
import ./rows { Row, writer_count }

pub const most_spellings = 40

// The Icelandic alphabet, with c, q, w and z in their usual places.
const alphabet = "aábcdðeéfghiíjklmnoópqrstuúvwxyýzþæö"

pub type Mark = older | newer | neither
pub Mark is Json

// `written` is the mark that the sheet gives it, under "counts as".
pub data Spelling { key word: Text, rows: Int, writers: Int, written: Mark?, mark: Mark? = none }

// The commonest come first. `written` has the sheet's marks, by their words.
pub fn spellings_in(rows: [Row], written: Map<Text, Mark>) -> List<Spelling> {
  all = rows.group_by(it => it.spelling).map((word, own) => Spelling {
    word,
    rows: own.size,
    writers: writer_count(own),
    written: written.get(word),
  })

  all.sorted_by(it => -it.rows)
}

pub fn pair_marks(older: Str, newer: Str) -> Map<Text, Mark> {
  var marks = Map<Text, Mark>()
  marks[older] = :older
  marks[newer] = :newer
  marks
}

pub fn can_be_measured(spellings: [Spelling]) -> Bool {
  spellings.all(it => it.mark is not none)
    and spellings.any(it => it.mark == :older)
    and spellings.any(it => it.mark == :newer)
}

// The spelling that a side is named by.
pub fn side_name(spellings: [Spelling], mark: Mark) -> Text? {
  claim (result is none) == (every it in spellings { it.mark != mark })
  claim if result is some(word) {
    any chosen in spellings {
      chosen.word == word
        and chosen.mark == mark
        and every it in spellings { it.mark != mark or it.writers <= chosen.writers }
    }
  }

  side = spellings.filter(it => it.mark == mark)
  most = (try side.max_by(it => it.writers)).writers
  side
    .filter(it => it.writers == most)
    .min_by(it => (place_in_alphabet(it.word), spelling_key(it.word)))?.word
}

// Signs such as a point come before the alphabet, and other letters after it. A long s is an s.
fn place_in_alphabet(word: Str) -> List<(Int, Char)> {
  letters = alphabet.char_list()
  name_key(word).char_list().map(c => {
    (letters.find(c) else if unicode.is_letter(c) { letters.size } else { -1 }, c)
  })
}

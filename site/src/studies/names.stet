// Which of a sheet's names are the same, and which name nobody and nowhere.
import unicode

// These name no region, and no manuscript.
const unknown_words: List<Text> = ["", "?", "unknown"]
const unknown_writers: List<Text> = ["", "?", "unknown", "anon", "anon.", "anonymous"]

// Two headings or names are the same if they differ only in case, in extra spaces, or in characters
// that aren't drawn, such as a soft hyphen.
pub fn name_key(typed: Str) -> Text { unicode.name_key(visible(typed)) }

// So are two spellings. But a name's key also reads "ſ" as "s" and "ß" as "ss", and here that may
// be the very change that's being studied.
pub fn spelling_key(typed: Str) -> Text { unicode.nfc(unicode.lower(visible(typed))) }

fn visible(typed: Str) -> Text {
  tidied(Text.from_chars(typed.char_list().filter(it => not unicode.is_default_ignorable(it))))
}

// Catalogues space one shelfmark in many ways, so there the spaces don't matter at all.
fn shelfmark_key(typed: Str) -> Text { name_key(unicode.words(typed).join("")) }

// Nor do they in a writer who's named after a manuscript, as by `anonymous`.
fn writer_key(typed: Str) -> Text {
  key = name_key(typed)
  shelfmark = key.strip_prefix("anonymous (")?.strip_suffix(")") else return key
  "anonymous ({shelfmark_key(shelfmark)})"
}

pub fn tidied(typed: Str) -> Text { unicode.words(typed).map(word => "{word}").join(" ") }

// The one writer of all of a manuscript's unnamed quotations.
pub fn anonymous(manuscript: Text?) -> Text {
  if manuscript is some(shelfmark) { "Anonymous ({shelfmark})" } else { "Anonymous" }
}

// A name as it was typed, less its extra spaces. Two that have the same `id` are the same name.
pub data Name { id: Text, typed: Text }

// Reads one kind of name. Working out a key is slow, so it remembers each cell that it has read.
pub type NameReader {
  key_of: fn(Str) -> Text,
  unknown: List<Text> = [],
  by_cell: Map<Text, Name?> = Map(),
}

pub fn NameReader.for_spellings() -> NameReader { NameReader { key_of: spelling_key } }

pub fn NameReader.for_writers() -> NameReader {
  NameReader { key_of: writer_key, unknown: unknown_writers }
}

pub fn NameReader.for_regions() -> NameReader {
  NameReader { key_of: name_key, unknown: unknown_words }
}

pub fn NameReader.for_manuscripts() -> NameReader {
  NameReader { key_of: shelfmark_key, unknown: unknown_words }
}

// This is none if the cell names nothing.
pub fn NameReader.read(edit self, cell: Str) -> Name? {
  if @by_cell.get(cell) is some(known) { return known }
  id = @key_of(cell)
  name: Name? = if @unknown.has(id) { none } else { Name { id, typed: tidied(cell) } }
  @by_cell[cell] = name
  name
}

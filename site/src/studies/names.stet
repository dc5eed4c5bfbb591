// Which of a sheet's names are the same, and which name nobody and nowhere.
import unicode
import ../rules/quotation { Quotation }

// These name no region, and no manuscript.
const unknown_words: List<Text> = ["", "?", "unknown"]
const unknown_writers: List<Text> = ["", "?", "unknown", "anon", "anon.", "anonymous"]

// Two headings or names are the same if they differ only in case, in extra spaces, or in characters
// that aren't drawn, such as a soft hyphen.
pub fn name_key(typed: Str) -> Text { unicode.name_key(visible(typed)) }

// So are two spellings. But a name's key also reads "ſ" as "s" and "ß" as "ss", and here that may
// be the very change that's being studied.
pub fn spelling_key(typed: Str) -> Text { unicode.nfc(unicode.lower(visible(typed))) }

fn visible(typed: Str) -> Text {
  tidied(Text.from_chars(typed.char_list().filter(it => not unicode.is_default_ignorable(it))))
}

// Catalogues space one shelfmark in many ways, so there the spaces don't matter at all.
fn shelfmark_key(typed: Str) -> Text { name_key(unicode.words(typed).join("")) }

// Nor do they in a writer who's named after a manuscript, as by `anonymous`.
fn writer_key(typed: Str) -> Text {
  key = name_key(typed)
  shelfmark = key.strip_prefix("anonymous (")?.strip_suffix(")") else return key
  "anonymous ({shelfmark_key(shelfmark)})"
}

pub fn tidied(typed: Str) -> Text { unicode.words(typed).map(word => "{word}").join(" ") }

pub fn is_unnamed(writer: Str) -> Bool { unknown_writers.has(name_key(writer)) }

// The one writer of all of a manuscript's unnamed quotations.
pub fn anonymous(manuscript: Text?) -> Text {
  if manuscript is some(shelfmark) { "Anonymous ({shelfmark})" } else { "Anonymous" }
}

// Gives each name its first spelling, so that "Jón" and "JÓN " can't have a vote each.
pub type Names {
  key_of: fn(Str) -> Text,
  by_key: Map<Text, Text?> = Map(),
  as_typed: Map<Text, Text?> = Map(),
}

// The `unknown` words name nothing.
pub fn Names.new(take key_of: fn(Str) -> Text, unknown: [Text]) -> Names {
  Names { key_of, by_key: Map.of(unknown, word => (word, none)) }
}

pub fn Names.spelling(edit self, typed: Str) -> Text? {
  if @as_typed.get(typed) is some(known) { return known }
  name = @by_key.get_or_insert(@key_of(typed), tidied(typed))
  @as_typed[typed] = name
  name
}

type Roll { spellings: Names, writers: Names, regions: Names, manuscripts: Names }

fn Roll.named(edit self, typed: Quotation) -> Quotation {
  manuscript = @manuscripts.spelling(typed.manuscript else "")

  // It's looked up too, so that a writer who's typed as "Anonymous (AM 132 fol.)" is the same one.
  unnamed = anonymous(manuscript)
  writer = @writers.spelling(typed.writer) else @writers.spelling(unnamed) else unnamed
  Quotation {
    ..typed,
    writer,
    region: @regions.spelling(typed.region else ""),
    spelling: @spellings.spelling(typed.spelling) else panic("no spelling is unknown"),
    manuscript,
  }
}

// Takes quotations whose spellings, writers, regions and manuscripts are as they were typed. A
// name that's in `first` takes its spelling from there.
pub fn with_settled_names(typed: [Quotation], first: [Quotation] = []) -> List<Quotation> {
  var roll = Roll {
    spellings: Names(spelling_key, []),
    writers: Names(writer_key, unknown_writers),
    regions: Names(name_key, unknown_words),
    manuscripts: Names(shelfmark_key, unknown_words),
  }

  for it in first { _ = roll.named(it) }
  typed.map(it => roll.named(it))
}

// A sheet's rows, which become quotations once their spellings are marked.
import ../rules/quotation { Quotation, is_copied_late }
import ./dates { Date }
import ./names { Name, anonymous }
import ./spellings { Mark }

pub data Row {
  spelling: Text,  // As the sheet's first row of this spelling has it.
  writer: Name,    // One who's unnamed goes by the row's manuscript.
  is_unnamed: Bool,
  region: Name?,
  manuscript: Name?,
  composed: Date,
  copied: Date,
  text: Text,
  translation: Text,
} where composed.years.from <= copied.years.to

pub fn Row.is_original(self) -> Bool { @copied.years == @composed.years }

pub fn Row.is_late_copy(self) -> Bool { is_copied_late(@composed.years, @copied.years) }

pub fn writer_count(rows: [Row]) -> Int { Set.of(rows.map(it => it.writer.id)).size }

pub fn region_count(rows: [Row]) -> Int { Set.of(rows.filter_map(it => it.region?.id)).size }

// There's one for each row, in order. Each name is shown as its first row has it, so that "Jón" and
// "JÓN" can't have a vote each. A row that's marked neither mustn't even decide that, so those come
// last.
pub fn quotations_of(rows: [Row], marks: Map<Text, Mark>) -> List<Quotation> {
  var shown = ShownNames {}
  for row in rows {
    if marks.get(row.spelling) != :neither { _ = shown.names_in(row) }
  }

  rows.map(row => {
    (writer, region, manuscript) = shown.names_in(row)
    Quotation {
      form: if marks.get(row.spelling) == :newer { :newer } else { :older },
      writer,
      region,
      composed: row.composed.years,
      copied: row.copied.years,
      spelling: row.spelling,
      text: row.text,
      translation: row.translation,
      manuscript,
      composed_wording: row.composed.wording,
      copied_wording: row.copied.wording,
    }
  })
}

// How each name is shown, by its id.
type ShownNames {
  writers: Map<Text, Text> = Map(),
  regions: Map<Text, Text> = Map(),
  manuscripts: Map<Text, Text> = Map(),
}

// The row's writer, region and manuscript. It decides how to show any that are new.
fn ShownNames.names_in(edit self, row: Row) -> (Text, Text?, Text?) {
  manuscript = row.manuscript.map(it => @manuscripts.get_or_insert(it.id, it.typed))
  region = row.region.map(it => @regions.get_or_insert(it.id, it.typed))
  writer = if row.is_unnamed { anonymous(manuscript) } else { row.writer.typed }
  (@writers.get_or_insert(row.writer.id, writer), region, manuscript)
}

// Reads and writes a study as CSV, with a row for each quotation.
import csv
import unicode
import ../rules/quotation { Form, Quotation, most_quotations }
import ../rules/years { first_year, last_year }
import ./dates { Date }
import ./names { anonymous, spelling_key, tidied, with_settled_names }
import ./study { Study }

const most_writers = 2_000
const most_regions = 40

const required_columns: List<Text> = ["form", "writer", "region", "composed"]
const optional_columns: List<Text> = ["copied", "text", "translation", "manuscript"]

pub data Problem { message: Text }

// A sheet doesn't say which form is the older, so this takes it to be the one in the first row.
pub fn read_study(text: Str) -> Study fails Problem {
  var forms = Map<Text, Text>()
  typed = read_rows(text, edit forms) catch csv.ParseError(error) {
    fail Problem { message: "This isn’t well-formed CSV: {error}." }
  }

  quotations = with_settled_names(typed)
  if quotations.is_empty() {
    fail Problem { message: "There are no quotations under the headings." }
  }

  if Set.of(quotations.map(it => it.writer)).size > most_writers {
    fail too_many(most_writers, "writers")
  }

  if Set.of(quotations.filter_map(it => it.region)).size > most_regions {
    fail too_many(most_regions, "regions")
  }

  [older, newer] = forms.values()
    else fail Problem { message: "Every row has the same form, and a change needs two." }
  Study { older, newer, about: "Your own quotations, which stay in this browser.", quotations }
}

fn read_rows(text: Str, edit forms: Map<Text, Text>) -> List<Quotation> {
  separator = csv.guess_separator(text)

  // A spreadsheet pastes its cells with tabs between them, and doesn't escape their quotes.
  is_pasted = separator == '\t'
  repaired = csv.repair(text, separator, csv.Leniency {
    quotes: if is_pasted { :allow_stray } else { :strict },
  })

  var reader = csv.named_reader(repaired, separator)
  reader.rename_columns(spelling_key)
  if required_columns.first_where(name => not reader.names.has(name)) is some(name) {
    fail Problem { message: "The first line needs a column headed “{name}”." }
  }

  var quotations = List<Quotation>()
  while reader.next() {
    if reader.row.all(it => it.is_blank()) { continue }
    if is_pasted and reader.row.any(it => it.has('\n') and it.has('\t')) {
      fail on_line(reader, "a cell opens a quote that runs on into the next row")
    }

    if quotations.size == most_quotations { fail too_many(most_quotations, "quotations") }
    quotations.push(read_row(reader, edit forms))
  }

  quotations
}

fn read_row(row: csv.Reader, edit spellings: Map<Text, Text>) -> Quotation {
  for column in ["form", "composed"] {
    if cell(row, column).is_empty() { fail on_line(row, "“{column}” is blank") }
  }

  word = spellings.get_or_insert(spelling_key(cell(row, "form")), tidied(cell(row, "form")))
  forms = spellings.values()
  if forms.size > 2 {
    fail on_line(row, "“{word}” is a third form, after “{forms[0]}” and “{forms[1]}”")
  }

  composed = date(row, "composed")
  copied = if cell(row, "copied").is_empty() {
    Date { years: composed.years }
  } else {
    date(row, "copied")
  }

  if copied.years.to < composed.years.from {
    fail on_line(row, "it’s copied before it was composed")
  }

  Quotation {
    form: if word == forms[0] { Form.older } else { Form.newer },
    writer: cell(row, "writer"),
    region: cell(row, "region"),
    composed: composed.years,
    copied: copied.years,
    text: cell(row, "text"),
    translation: cell(row, "translation"),
    manuscript: cell(row, "manuscript"),
    composed_wording: composed.wording,
    copied_wording: copied.wording,
  }
}

fn cell(row: csv.Reader, column: Str) -> Text {
  unicode.trim(csv.unescape_formula(row.get(column) else ""))
}

fn date(row: csv.Reader, column: Str) -> Date {
  typed = cell(row, column)
  Date.read(typed) else fail on_line(
    row,
    "“{typed}” isn’t a date from {first_year} to {last_year}, such as 1350, c. 1350, 1325-75 or 14th century",
  )
}

fn on_line(row: csv.Reader, fault: Str) -> Problem {
  Problem { message: "On line {row.line}, {fault}." }
}

fn too_many(limit: Int, things: Str) -> Problem {
  Problem { message: "The page can measure at most {limit.with_commas()} {things}." }
}

pub fn write_study(study: Study) -> Text {
  var writer = csv.Writer.for_people(',')
  writer.write_row(required_columns + optional_columns)
  for it in study.quotations {
    copied = if it.is_original() { "" } else { it.copied.text() }
    writer.write_row([
      study.word(it.form),
      if it.writer == anonymous(it.manuscript) { "" } else { it.writer },
      it.region else "",
      it.composed_wording else it.composed.text(),
      it.copied_wording else copied,
      it.text,
      it.translation,
      it.manuscript else "",
    ])
  }

  // Excel needs this mark to know that the file is UTF-8.
  "\u{feff}{writer.take_text()}"
}

// Reads and writes a study as CSV, with a row for each quotation.
import csv
import unicode
import ../rules/quotation { Quotation, most_quotations }
import ../rules/years { first_year, last_year }
import ./dates { Date }
import ./lines { Line, read_lines, write_lines }
import ./names { Name, NameReader, anonymous, name_key, tidied }
import ./rows { Row, region_count, writer_count }
import ./spellings { Mark, Spelling, most_spellings, spellings_in }
import ./study { Study }

const most_writers = 2_000
const most_regions = 40

const required_columns: List<Text> = ["form", "writer", "region", "composed"]
const optional_columns: List<Text> = ["copied", "text", "translation", "manuscript", "counts as"]

// One thing that's wrong with the whole sheet, or else the reason for each faulty line.
pub data Problem { faults: List<Text> }

type LineFault { reason: Text }

// `ignored` names the columns that aren't read.
pub data Sheet { rows: List<Row>, spellings: List<Spelling>, ignored: List<Text> }

pub fn read_sheet(text: Str) -> Sheet fails Problem {
  sheet = read_kept_sheet(text)
  if sheet.spellings.size > most_spellings { fail too_many(most_spellings, "spellings") }
  sheet
}

// A study that's kept already isn't held to the limit on spellings, since it may have been kept
// when fewer of them were told apart.
pub fn read_kept_sheet(text: Str, ignoring: [Text] = []) -> Sheet fails Problem {
  lines = read_lines(text, most_quotations + 1)
  headings = lines.first() else Line { number: 1 }
  columns: List<Text> = read_headings(headings).map(it => if ignoring.has(it) { "" } else { it })
  if lines.size - 1 > most_quotations { fail too_many(most_quotations, "quotations") }
  var reader = RowReader {}, rows = List<Row>(), faults = List<Text>()
  for line in lines[1..] {
    rows.push(reader.read(Cells(line, columns)) catch LineFault(fault) {
      faults.push(on_line(line, fault.reason))
      continue
    })
  }

  if not faults.is_empty() { fail Problem { faults } }
  if rows.is_empty() { fail Problem("There are no quotations under the headings.") }
  if writer_count(rows) > most_writers { fail too_many(most_writers, "writers") }
  if region_count(rows) > most_regions { fail too_many(most_regions, "regions") }
  spellings = spellings_in(rows, reader.written)
  if spellings.size < 2 {
    fail Problem("Every row has the same form, and a change needs two.")
  }

  Sheet { rows, spellings, ignored: ignored_columns(lines, columns) }
}

fn Problem.new(fault: Str) -> Problem { Problem { faults: [fault] } }

fn read_headings(line: Line) -> List<Text> {
  if line.fault is some(reason) { fail Problem(on_line(line, reason)) }
  columns = line.cells.map(name_key)
  var seen = Set<Text>()
  for name in columns {
    if not name.is_empty() and not seen.add(name) {
      fail Problem("The first line has two columns headed “{name}”.")
    }
  }

  if required_columns.first_where(name => not columns.has(name)) is some(name) {
    fail Problem("The first line needs a column headed “{name}”.")
  }

  columns
}

// A column with no heading is only worth naming if there's something in it.
fn ignored_columns(lines: [Line], columns: [Text]) -> List<Text> {
  var ignored = List<Text>()
  for i, name in columns {
    if required_columns.has(name) or optional_columns.has(name) { continue }
    if not name.is_empty() {
      ignored.push("“{tidied(lines[0].cells[i])}”")
    } else if lines.any(it => not it.cells[i].is_blank()) {
      ignored.push("number {i + 1} (no heading)")
    }
  }

  ignored
}

type Cells { cells: [Text], columns: [Text] }

fn Cells.new(line: Line, columns: [Text]) -> Cells {
  if line.fault is some(reason) { fail LineFault { reason } }
  if line.cells.size != columns.size {
    cells = line.cells.size.with_noun("cell", "cells")
    fail LineFault { reason: "the row has {cells}, and the headings have {columns.size}" }
  }

  Cells { cells: line.cells, columns }
}

fn Cells.get(self, column: Str) -> Text {
  at = @columns.find(column) else return ""
  unicode.trim(csv.unescape_formula(@cells[at]))
}

fn Cells.date(self, column: Str) -> Date {
  typed = @get(column)
  Date.read(typed) else fail LineFault {
    reason: "“{typed}” isn’t a date from {first_year} to {last_year}, such as 1350, c. 1350, 1325-75 or 14th century",
  }
}

fn Cells.require_filled(self, column: Str) {
  if @get(column).is_empty() { fail LineFault { reason: "“{column}” is blank" } }
}

// Reads a sheet's rows from the top. `words` has each spelling as it was first typed, by its id,
// and `written` has the marks under "counts as", by those words.
type RowReader {
  spellings: NameReader = NameReader.for_spellings(),
  writers: NameReader = NameReader.for_writers(),
  regions: NameReader = NameReader.for_regions(),
  manuscripts: NameReader = NameReader.for_manuscripts(),
  words: Map<Text, Text> = Map(),
  written: Map<Text, Mark> = Map(),
}

fn RowReader.read(edit self, cells: Cells) -> Row {
  cells.require_filled("form")
  form = @spellings.read(cells.get("form")) else panic("any word is a spelling")
  spelling = @words.get_or_insert(form.id, form.typed)

  // The mark is read before the dates, so that a faulty date can't hide a clash further down.
  @read_mark(cells, spelling)
  cells.require_filled("composed")
  composed = cells.date("composed")
  copied = if cells.get("copied").is_empty() {
    Date { years: composed.years }
  } else {
    cells.date("copied")
  }

  if copied.years.to < composed.years.from {
    fail LineFault { reason: "it’s copied before it was composed" }
  }

  manuscript = @manuscripts.read(cells.get("manuscript"))
  named = @writers.read(cells.get("writer"))
  Row {
    spelling,
    writer: named else @unnamed_writer(manuscript),
    is_unnamed: named is none,
    region: @regions.read(cells.get("region")),
    manuscript,
    composed,
    copied,
    text: cells.get("text"),
    translation: cells.get("translation"),
  }
}

fn RowReader.read_mark(edit self, cells: Cells, spelling: Str) {
  typed = cells.get("counts as")
  if typed.is_empty() { return }
  mark = Mark.from_name(name_key(typed))
    else fail LineFault { reason: "“counts as” has “{typed}”, and not older, newer or neither" }
  first = @written.get_or_insert(spelling, mark)
  if mark != first {
    fail LineFault {
      reason: "“{cells.get("form")}” is marked {mark.name}, but a line above marks it {first.name}",
    }
  }
}

// It's read as any writer is, so that one who's typed as "Anonymous (AM 132 fol.)" is the same one.
fn RowReader.unnamed_writer(edit self, manuscript: Name?) -> Name {
  typed = anonymous(manuscript?.typed)
  @writers.read(typed) else Name { id: "", typed }
}

fn on_line(line: Line, reason: Str) -> Text { "On line {line.number}, {reason}." }

fn too_many(limit: Int, things: Str) -> Problem {
  Problem("The page can measure at most {limit.with_commas()} {things}.")
}

pub fn write_study(study: Study) -> Text {
  write_lines([required_columns + optional_columns] + study.rows.map(it => cells_of(it, study)))
}

fn cells_of(row: Quotation, study: Study) -> List<Text> {
  copied = if row.is_original() { "" } else { row.copied.text() }
  [
    row.spelling,
    if row.writer == anonymous(row.manuscript) { "" } else { row.writer },
    row.region else "",
    row.composed_wording else row.composed.text(),
    row.copied_wording else copied,
    row.text,
    row.translation,
    row.manuscript else "",
    study.mark(row).name,
  ]
}

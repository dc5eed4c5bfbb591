// Reads and writes a study as CSV, with a row for each quotation.
import csv
import unicode
import ../rules/quotation { Quotation, most_quotations }
import ../rules/years { first_year, last_year }
import ./dates { Date }
import ./lines { Line, read_lines }
import ./names { anonymous, name_key, spelling_key, tidied, with_settled_names }
import ./spellings { Mark, Spelling, most_spellings, spellings_in }
import ./study { Study }

const most_writers = 2_000
const most_regions = 40

const required_columns: List<Text> = ["form", "writer", "region", "composed"]
const optional_columns: List<Text> = ["copied", "text", "translation", "manuscript", "counts as"]

// One thing that's wrong with the whole sheet, or else the reason for each faulty line.
pub data Problem { faults: List<Text> }

type LineFault { reason: Text }

// Each quotation has its spelling, but its form means nothing until the spellings are marked.
// `typed` has the same rows with their names as they were typed, and `ignored` names the columns
// that aren't read.
pub data Sheet {
  quotations: List<Quotation>,
  typed: List<Quotation>,
  spellings: List<Spelling>,
  ignored: List<Text>,
}

pub fn read_sheet(text: Str, ignoring: [Text] = [], spelling_limit: Int = most_spellings) -> Sheet
    fails Problem {
  lines = read_lines(text, most_quotations + 1)
  headings = lines.first() else Line { number: 1 }
  columns: List<Text> = read_headings(headings).map(it => if ignoring.has(it) { "" } else { it })
  if lines.size - 1 > most_quotations { fail too_many(most_quotations, "quotations") }
  var typed = List<Quotation>(), marks = Map<Text, Mark>(), faults = List<Text>()
  for line in lines[1..] {
    typed.push(read_row(Row(line, columns), edit marks) catch LineFault(fault) {
      faults.push(on_line(line, fault.reason))
      continue
    })
  }

  if not faults.is_empty() { fail Problem { faults } }
  quotations = with_settled_names(typed)
  if quotations.is_empty() { fail Problem("There are no quotations under the headings.") }
  if Set.of(quotations.map(it => it.writer)).size > most_writers {
    fail too_many(most_writers, "writers")
  }

  if Set.of(quotations.filter_map(it => it.region)).size > most_regions {
    fail too_many(most_regions, "regions")
  }

  spellings = spellings_in(quotations, marks)
  if spellings.size > spelling_limit { fail too_many(spelling_limit, "spellings") }
  if spellings.size < 2 {
    fail Problem("Every row has the same form, and a change needs two.")
  }

  Sheet { quotations, spellings, typed, ignored: ignored_columns(lines, columns) }
}

fn Problem.new(fault: Str) -> Problem { Problem { faults: [fault] } }

fn read_headings(line: Line) -> List<Text> {
  if line.fault is some(reason) { fail Problem(on_line(line, reason)) }
  columns = line.cells.map(name_key)
  var seen = Set<Text>()
  for name in columns {
    if not name.is_empty() and not seen.add(name) {
      fail Problem("The first line has two columns headed “{name}”.")
    }
  }

  if required_columns.first_where(name => not columns.has(name)) is some(name) {
    fail Problem("The first line needs a column headed “{name}”.")
  }

  columns
}

// A column with no heading is only worth naming if there's something in it.
fn ignored_columns(lines: [Line], columns: [Text]) -> List<Text> {
  var ignored = List<Text>()
  for i, name in columns {
    if required_columns.has(name) or optional_columns.has(name) { continue }
    if not name.is_empty() {
      ignored.push("“{tidied(lines[0].cells[i])}”")
    } else if lines.any(it => not it.cells[i].is_blank()) {
      ignored.push("number {i + 1} (no heading)")
    }
  }

  ignored
}

type Row { cells: [Text], columns: [Text] }

fn Row.new(line: Line, columns: [Text]) -> Row {
  if line.fault is some(reason) { fail LineFault { reason } }
  if line.cells.size != columns.size {
    cells = line.cells.size.with_noun("cell", "cells")
    fail LineFault { reason: "the row has {cells}, and the headings have {columns.size}" }
  }

  Row { cells: line.cells, columns }
}

fn Row.cell(self, column: Str) -> Text {
  at = @columns.find(column) else return ""
  unicode.trim(csv.unescape_formula(@cells[at]))
}

fn Row.date(self, column: Str) -> Date {
  typed = @cell(column)
  Date.read(typed) else fail LineFault {
    reason: "“{typed}” isn’t a date from {first_year} to {last_year}, such as 1350, c. 1350, 1325-75 or 14th century",
  }
}

fn Row.require_cell(self, column: Str) {
  if @cell(column).is_empty() { fail LineFault { reason: "“{column}” is blank" } }
}

fn read_mark(row: Row, edit marks: Map<Text, Mark>) {
  typed = row.cell("counts as")
  if typed.is_empty() { return }
  mark = Mark.from_name(name_key(typed))
    else fail LineFault { reason: "“counts as” has “{typed}”, and not older, newer or neither" }
  word = row.cell("form")
  first = marks.get_or_insert(spelling_key(word), mark)
  if mark != first {
    fail LineFault {
      reason: "“{word}” is marked {mark.name}, but a line above marks it {first.name}",
    }
  }
}

fn read_row(row: Row, edit marks: Map<Text, Mark>) -> Quotation {
  row.require_cell("form")

  // The mark is read before the dates, so that a faulty date can't hide a clash further down.
  read_mark(row, edit marks)
  row.require_cell("composed")
  composed = row.date("composed")
  copied = if row.cell("copied").is_empty() {
    Date { years: composed.years }
  } else {
    row.date("copied")
  }

  if copied.years.to < composed.years.from {
    fail LineFault { reason: "it’s copied before it was composed" }
  }

  Quotation {
    form: :older,
    writer: row.cell("writer"),
    region: row.cell("region"),
    composed: composed.years,
    copied: copied.years,
    text: row.cell("text"),
    translation: row.cell("translation"),
    spelling: row.cell("form"),
    manuscript: row.cell("manuscript"),
    composed_wording: composed.wording,
    copied_wording: copied.wording,
  }
}

fn on_line(line: Line, reason: Str) -> Text { "On line {line.number}, {reason}." }

fn too_many(limit: Int, things: Str) -> Problem {
  Problem("The page can measure at most {limit.with_commas()} {things}.")
}

pub fn write_study(study: Study) -> Text {
  var writer = csv.Writer.for_people(',')
  writer.write_row(required_columns + optional_columns)
  for it in study.rows {
    copied = if it.is_original() { "" } else { it.copied.text() }
    writer.write_row([
      it.spelling,
      if it.writer == anonymous(it.manuscript) { "" } else { it.writer },
      it.region else "",
      it.composed_wording else it.composed.text(),
      it.copied_wording else copied,
      it.text,
      it.translation,
      it.manuscript else "",
      study.mark(it).name,
    ])
  }

  // Excel needs this mark to know that the file is UTF-8.
  "\u{feff}{writer.take_text()}"
}

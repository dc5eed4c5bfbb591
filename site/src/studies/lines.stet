// Splits CSV into rows of cells, and joins them again. It reads on after a row that's malformed.
import csv

// `number` is the line on which the row starts. A row that has a fault has no cells.
pub data Line { number: Int, cells: List<Text> = [], fault: Text? = none }

// Blank rows are left out. It stops once it has more than `most`.
pub fn read_lines(text: Str, most: Int) -> List<Line> {
  separator = csv.guess_separator(text)

  // A spreadsheet pastes its cells with tabs between them, and doesn't escape their quotes.
  is_pasted = separator == '\t'
  repaired = csv.repair(text, separator, csv.Leniency {
    quotes: if is_pasted { :allow_stray } else { :strict },
  })

  var reader = csv.line_reader(separator), unread = repaired.split('\n'), lines = List<Line>()
  reader.reread_after_error = true
  reader.max_row_bytes = repaired.size + 1
  while lines.size <= most {
    step = if reader.reread_next() is some(again) {
      again
    } else if unread.next() is some(line) {
      reader.add_line(line)
    } else if reader.is_mid_row() {
      reader.end()
    } else {
      break
    }

    number = reader.line
    match step {
      :need_input => {}
      :invalid(kind) => lines.push(Line { number, fault: "{kind.message()}" })
      :row if reader.row.all(it => it.is_blank()) => {}
      :row if is_pasted and reader.row.any(it => it.has('\n') and it.has('\t')) =>
        lines.push(Line { number, fault: "a cell opens a quote that runs on into the next row" })
      :row => lines.push(Line { number, cells: reader.row })
    }
  }

  lines
}

// A file for a spreadsheet, in which no cell can run as a formula.
pub fn write_lines(rows: [List<Text>]) -> Text {
  var writer = csv.Writer.for_people(',')
  for row in rows { writer.write_row(row) }

  // Excel needs this byte order mark to know that the file is UTF-8.
  "\u{feff}{writer.take_text()}"
}

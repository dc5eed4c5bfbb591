// The table of periods that a paper prints beside its chart.
import browser
import fields
import icons { Icon }
import extra/data_table { Query }
import ../desk
import ../rules/periods { Period, Periods }
import ../studies/lines { write_lines }
import ../wording

data PeriodRow { period: Text, older: Text, newer: Text, share: Text }
PeriodRow is fields.Fields

pub view HalfCenturies() {
  if desk.periods is some(periods) {
    <p class="intro">
      "The whole country’s quotations, counted as they are for the curve, with no smoothing. "
      "One that’s dated by a range is spread over its years, so a count may have a fraction. "
      "The share is that of " <i lang="is">{desk.study.newer}</i>
      if desk.method.weighting == :by_writer {
        ". It gives each writer one vote, so it can differ from what the counts suggest."
      } else {
        ". It gives each quotation one vote."
      }
    </p>
    <PeriodTable periods={periods}/>
  } else {
    <p class="intro">"Nothing is counted, so there’s no table."</p>
  }
}

view PeriodTable(periods: Periods) {
  live columns = [
    data_table.column("period", "Period", sortable: false),
    data_table.column("older", desk.study.older, sortable: false, numeric: true),
    data_table.column("newer", desk.study.newer, sortable: false, numeric: true),
    data_table.column("share", "Share", sortable: false, numeric: true),
  ]

  live rows =
    periods.half_centuries.map(it => row_of("{it.from}–{it.to}", it)) + [row_of("All", periods.all)]

  // There are at most 27 half-centuries, so one page holds them all.
  live table = data_table.table(@rows, row => row.period, @columns, Query { page_size: 50 })

  fn download() {
    headings: List<Text> = @columns.map(it => it.label)
    text = write_lines([headings] + @rows.map(row => @table.cell_texts(row, @columns)))
    Files.download(File([text], "{desk.study.older}-{desk.study.newer}-by-half-century.csv"))
  }

  <data_table.Table table={@table} label="Half-centuries" id="half-centuries" cards={false}/>
  <button class="small download-table" on.click={download()}>
    <Icon name={icons.download}/>"Download table"
  </button>
}

fn row_of(name: Str, period: Period) -> PeriodRow {
  PeriodRow {
    period: name,
    older: wording.quotation_count(period.older),
    newer: wording.quotation_count(period.newer),
    share: if period.percent is some(percent) { "{percent}%" } else { "–" },
  }
}

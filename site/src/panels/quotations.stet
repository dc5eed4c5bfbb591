// The quotations that are in the chart's view, as a table.
import fields
import extra/data_table { DataTable, Query }
import ../chart/lens
import ../desk
import ../rules/quotation { Quotation }
import ../sentence { Sentence }
import ../wording

// `year` and `copy_year` are what the two dates are sorted by.
data QuotationRow {
  index: Int,
  text: Text,
  form: Text,
  writer: Text,
  manuscript: Text?,
  region: Text?,
  year: Int,
  copy_year: Int,
  status: Text,
}

QuotationRow is fields.Fields

const all_columns = [
  data_table.column("text", "Quotation", cell_class: "wrap"),
  data_table.column("form", "Form", filter: true),
  data_table.column("writer", "Writer"),
  data_table.column("manuscript", "Manuscript"),
  data_table.column("region", "Region", filter: true),
  data_table.column("year", "Composed", searchable: false),
  data_table.column("copy_year", "Copied", searchable: false),
  data_table.column("status", "Status", filter: true),
]

pub view QuotationTable() {
  var query = Query { page_size: 10 }
  var span = lens.years
  live has_manuscripts = desk.study.rows.any(it => it.manuscript is not none)
  live columns = all_columns.filter(it => it.field != "manuscript" or @has_manuscripts)
  live all_rows = List.filled_by(desk.listed.size, index => row_of(index))
  live in_view =
    @all_rows.filter(row => desk.listed[row.index].date(desk.method.late_copies).overlaps(@span))

  // A row that's marked neither may be from years that the chart doesn't reach.
  live rows = if @span == lens.whole.years() { @all_rows } else { @in_view }
  live table = data_table.table(
    @rows,
    row => "{row.index}",
    @columns,
    @query,
    default_sort: "year",
    on.query: @query = value,
  )

  // Sorting the table at every frame of a drag would make the chart stutter.
  task follow_the_chart {
    restart on lens.years

    await sleep(250ms)
    @span = lens.years
  }

  <p class="intro" id="in-view">
    "{@in_view.size.with_commas()} of {desk.listed.size.with_commas()} may be from {@span.text()}, the years that the chart shows. "
    "Choose one to find it there."
    if @rows.size > @in_view.size {
      " The table also has the rest, whose spellings aren’t counted."
    }
  </p>
  <DataTable
    table={@table}
    label="Quotations"
    id="quotations"
    empty="No quotation is from these years."
  >
    view cell(row, field) {
      quotation = desk.listed.get(row.index) else return
      match field {
        "text" => <button class="plain" on.click={go_to(row.index)}>
          <Sentence quotation={quotation}/>
        </button>
        "region" if row.region is none => <span class="muted">"Unplaced"</span>
        "year" => "{wording.composing(quotation)}"
        "copy_year" => "{wording.copying(quotation)}"
        else => "{@table.cell_text(row, field)}"
      }
    }
  </DataTable>
}

fn row_of(index: Int) -> QuotationRow {
  quotation = desk.listed[index]
  QuotationRow {
    index,
    text: quotation.text,
    form: quotation.spelling,
    writer: quotation.writer,
    manuscript: quotation.manuscript,
    region: quotation.region,
    year: quotation.composed.from,
    copy_year: quotation.copied.from,
    status: status(quotation),
  }
}

fn status(quotation: Quotation) -> Text {
  if desk.study.mark(quotation) == :neither { return "Not counted" }
  if quotation.is_counted(desk.method.late_copies) { "Counted" } else { "Set aside" }
}

fn go_to(index: Int) {
  desk.choose(index)
  if desk.quotations.get(index) is some(on_chart) {
    lens.read_around(on_chart.date(desk.method.late_copies).middle())
  }

  Window.focus("quotation")
  Window.scroll_to("workbench")
}

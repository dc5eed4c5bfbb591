// What happens to the findings without each writer.
import fields
import extra/data_table { DataTable, Query }
import widgets/toasts
import ../desk
import ../rules/analysis { Findings }
import ../rules/experiments { Experiment }
import ../rules/trials { Trial }
import ../wording

data WriterRow {
  writer: Text,
  quotations: Int,
  turning: Int?,
  duration: Text,
  leader: Text,
  verdict: Text,
  is_upset: Bool,
}

WriterRow is fields.Fields

const columns = [
  data_table.column("writer", "Without"),
  data_table.column("quotations", "Quotations counted", searchable: false),
  data_table.column("turning", "Turning point"),
  data_table.column("duration", "Duration", sortable: false),
  data_table.column("leader", "Led by"),
  data_table.column("verdict", "Verdict"),
  data_table.actions_column("Leave out", width: 110),
]

pub view WriterTable() {
  var query = Query { page_size: 10 }
  live rows = most_telling_first(desk.trials, desk.findings).map(row_of)
  live table = data_table.table(@rows, row => row.writer, columns, @query, on.query: @query = value)

  <DataTable table={@table} label="Writers" id="writers" empty="No writer is counted.">
    view cell(row, field) {
      match field {
        "turning" => if row.turning is some(year) { "{year}" } else { "Not dated" }
        "verdict" => <span class={if row.is_upset { "badge warning" } else { "muted" }}>
          {row.verdict}
        </span>
        "actions" => <button
          class="small"
          aria-label="Leave out {row.writer}"
          on.click={leave_out(row.writer)}
        >
          "Leave out"
        </button>
        else => "{@table.cell_text(row, field)}"
      }
    }
  </DataTable>
}

// The list of experiments is far up the page, so a toast offers to undo this one.
action leave_out(writer: Text) {
  overlap if running

  experiment = Experiment.leave_out(writer)
  desk.try_out(experiment)
  if await toasts.show_with_button("Left out {writer}.", "Undo") {
    desk.take_back(desk.tried.find(experiment) else return)
  }
}

fn most_telling_first(trials: [Trial], usual: Findings) -> List<Trial> {
  trials.sorted_by(it => {
    shift = (it.findings.turning.year() else 0) - (usual.turning.year() else 0)
    (-it.upsets.size, -shift.abs(), -it.quotation_count)
  })
}

fn row_of(trial: Trial) -> WriterRow {
  WriterRow {
    writer: trial.writer,
    quotations: trial.quotation_count,
    turning: trial.findings.turning.year(),
    duration: wording.length(trial.findings.rise.years()),
    leader: wording.leader(trial.findings.lead),
    verdict: wording.verdict(desk.analysis, trial),
    is_upset: not trial.upsets.is_empty(),
  }
}

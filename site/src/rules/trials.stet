// Leaves out each writer in turn, to see whether the findings rest on any one of them.
import ./analysis { Analysis, Findings, Series }
import ./coverage { Coverage }
import ./lead { Turn }
import ./ledger { Ledger }
import ./quotation { Quotation }

// How far a year may move and still be the same finding. A duration has two ends that can move.
pub const year_tolerance = 10
pub const duration_tolerance = 2 * year_tolerance

pub table Finding | label: Str {
  turning         | "the turning point"
  duration        | "the duration"
  lead            | "the leading region"
}

// The findings without one writer, and those of them that no longer stand.
pub data Trial { key writer: Text, quotation_count: Int, findings: Findings, upsets: List<Finding> }

pub fn leave_each_out(quotations: [Quotation], analysis: Analysis) -> List<Trial> {
  usual = analysis.findings()
  late_copies = analysis.method.late_copies
  country = Coverage(quotations, late_copies)
  regions = analysis.regions.map(
    region => Coverage(quotations.filter(it => it.region == region.name), late_copies)
  )
  country.kept.group_by(it => it.writer).map((writer, own) => {
    findings = findings_without(analysis, country, regions, writer, own)
    upsets = Finding.all.filter(it => not stands(it, usual, findings))
    Trial { writer, quotation_count: own.size, findings, upsets }
  })
}

// Votes add up, so taking one writer's from the ledgers is the same as counting again without them.
fn findings_without(
  analysis: Analysis,
  country: Coverage,
  regions: [Coverage],
  writer: Str,
  own: [Quotation],
) -> Findings {
  var turns = List<Turn>()
  for i, region in analysis.regions {
    local = own.filter(it => it.region == region.name)
    turning = if local.is_empty() {
      region.series.turning
    } else {
      series_without(analysis, region.series, regions[i], writer, local).turning
    }

    turns.push(Turn { region: region.name, turning })
  }

  Findings(series_without(analysis, analysis.country, country, writer, own), turns)
}

fn series_without(
  analysis: Analysis,
  series: Series,
  coverage: Coverage,
  writer: Str,
  own: [Quotation],
) -> Series {
  ledger = series.ledger.minus(Ledger(own, analysis.method))
  Series.from_counts(ledger, coverage.gaps_without(writer, own), analysis.smoothing)
}

// A finding that there's no answer has to stand too: it's upset if an answer appears.
fn stands(finding: Finding, usual: Findings, trial: Findings) -> Bool {
  match finding {
    :turning => are_close(usual.turning.year(), trial.turning.year(), year_tolerance)
    :duration => {
      (before, after) = (usual.rise.years(), trial.rise.years())
      are_close(before.low, after.low, duration_tolerance)
        and are_close(before.high, after.high, duration_tolerance)
    }
    :lead => usual.lead.region() == trial.lead.region()
  }
}

fn are_close(a: Int?, b: Int?, tolerance: Int) -> Bool {
  (some(first), some(second)) = (a, b) else return a == b
  (first - second).abs() <= tolerance
}

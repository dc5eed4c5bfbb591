// Leaves out each writer in turn, to see whether the findings rest on any one of them.
import ./analysis { Analysis, Findings, Series, are_turns_of, from_region, is_turning_of }
import ./coverage { Coverage }
import ./crossing { Crossing }
import ./curve { Smoothing }
import ./lead { Turn, is_ahead }
import ./ledger { Ledger, all_but, counted, split_by_writer, writers_in, written_by }
import ./quotation { Quotation }
import ./turning { Turning }
import ./votes { Method }

part proofs/trials

// How far a year may move and still be the same finding. A duration has two ends that can move.
pub const year_tolerance = 10
pub const duration_tolerance = 2 * year_tolerance

pub table Finding | label: Str {
  turning         | "the turning point"
  duration        | "the duration"
  lead            | "the leading region"
}

// The findings without one writer, and those of them that no longer stand.
pub data Trial { key writer: Text, quotation_count: Int, findings: Findings, upsets: List<Finding> }

// `analysis` has to be that of the same quotations.
pub fn leave_each_out(quotations: [Quotation], analysis: Analysis) -> List<Trial> {
  spec kept = counted(quotations, analysis.method.late_copies)
  spec is_current = analysis.is_analysis_of(quotations, analysis.method, analysis.smoothing)
  claim result.map(it => it.writer) == writers_in(kept) and analysis.findings() returns _
  claim if is_current {
    every trial in result {
      trial.is_trial_of(kept, analysis.findings(), analysis.method, analysis.smoothing)
    }
  }

  usual = analysis.findings()
  country = Coverage(quotations, analysis.method.late_copies)
  regions = regional_coverage(quotations, analysis)
  var trials = List<Trial>()
  for at, own in split_by_writer(country.kept) {
    invariant trials.size == at and every i, trial in trials { trial.writer == writers_in(kept)[i] }

    writer = own[0].writer
    findings = findings_without(analysis, country, regions, writer, own)
    proof {
      if is_current {
        an_analysis_can_be_tried(analysis, quotations, country, regions)
      }
    }

    trials.push(Trial {
      writer,
      quotation_count: own.size,
      findings,
      upsets: upsets(usual, findings),
    })
  }

  trials
}

fn regional_coverage(quotations: [Quotation], analysis: Analysis) -> List<Coverage> {
  claim result.size == analysis.regions.size
  claim every i, coverage in result {
    coverage.is_for(from_region(quotations, analysis.regions[i].name), analysis.method)
  }

  var all = List<Coverage>()
  for region in analysis.regions {
    all.push(
      Coverage(quotations.filter(it => it.region == region.name), analysis.method.late_copies)
    )
  }

  all
}

// Votes add up, so taking one writer's from the ledgers is the same as counting again without them.
fn findings_without(
  analysis: Analysis,
  country: Coverage,
  regions: [Coverage],
  writer: Str,
  own: [Quotation],
) -> Findings {
  spec is_sound =
    can_be_tried(analysis, country, regions) and own == written_by(country.kept, writer)
  spec others = all_but(country.kept, writer)
  claim if is_sound {
    result.are_those_of(others, analysis.method, analysis.smoothing)
  }

  var turns = List<Turn>()
  for at, region in analysis.regions {
    invariant turns.size == at
      and every i, turn in turns { turn.region == analysis.regions[i].name }
    invariant not is_sound or every turn in turns {
      is_turning_of(
        turn.turning,
        from_region(others, turn.region),
        analysis.method,
        analysis.smoothing,
      )
    }

    proof writers_and_regions_commute(country.kept, writer, region.name)
    local = own.filter(it => it.region == region.name)
    turns.push(Turn {
      region: region.name,
      turning: turning_without(analysis, region.series, regions[at], writer, local),
    })
  }

  series = series_without(analysis, analysis.country, country, writer, own)
  prove not is_sound or are_turns_of(turns, others, analysis.method, analysis.smoothing)
  Findings(series, turns)
}

fn turning_without(
  analysis: Analysis,
  series: Series,
  coverage: Coverage,
  writer: Str,
  own: [Quotation],
) -> Turning {
  claim if go_together(series, coverage, analysis) and own == written_by(coverage.kept, writer) {
    is_turning_of(result, all_but(coverage.kept, writer), analysis.method, analysis.smoothing)
  }

  if own.is_empty() { return series.turning }

  series_without(analysis, series, coverage, writer, own).turning
}

fn series_without(
  analysis: Analysis,
  series: Series,
  coverage: Coverage,
  writer: Str,
  own: [Quotation],
) -> Series {
  spec is_sound =
    go_together(series, coverage, analysis) and own == written_by(coverage.kept, writer)
  claim if is_sound {
    result.measures(all_but(coverage.kept, writer), analysis.method, analysis.smoothing)
  }

  theirs = Ledger(own, analysis.method)
  rest = series.ledger.minus(theirs)
  proof {
    if is_sound {
      ledger.a_difference_reads_right(
        rest, series.ledger, theirs, coverage.kept, writer, analysis.method,
      )
    }
  }

  Series.from_counts(rest, coverage.gaps_without(writer, own), analysis.smoothing)
}

fn upsets(usual: Findings, trial: Findings) -> List<Finding> {
  claim result == upset_findings(usual, trial)

  var upset = List<Finding>()
  for finding in Finding.all {
    if not stands(finding, usual, trial) { upset.push(finding) }
  }

  upset
}

// A finding that there's no answer has to stand too: it's upset if an answer appears.
fn stands(finding: Finding, usual: Findings, trial: Findings) -> Bool {
  claim result == survives(finding, usual, trial)

  // The harm of a false survival: without the writer, the newer form no longer overtakes, or starts
  // to, or must have done so more than 10 years earlier or later.
  claim if finding == :turning and result {
    is_overtaking(usual.turning.crossing) == is_overtaking(trial.turning.crossing)
      and not is_ahead(usual.turning.crossing, trial.turning.crossing, 11)
      and not is_ahead(trial.turning.crossing, usual.turning.crossing, 11)
  }

  match finding {
    :turning => is_same_turning(usual.turning.crossing, trial.turning.crossing)
    :duration => {
      (before, after) = (usual.rise.years(), trial.rise.years())
      are_close(before.low, after.low, duration_tolerance)
        and are_close(before.high, after.high, duration_tolerance)
    }
    :lead => usual.lead.region() == trial.lead.region()
  }
}

// One that isn't dated has to stay undated for the same reason. Its gap may widen, but not move,
// and one at an end of the evidence has to stay at that end, mixed or not.
fn is_same_turning(usual: Crossing, trial: Crossing) -> Bool {
  match usual {
    :dated(year) => are_close(year, trial.year(), year_tolerance)
    :in_gap(from, to) => trial is :in_gap(start, end) and start <= to and from <= end
    :before_evidence(_) => trial is :before_evidence(_)
    :not_reached(_) => trial is :not_reached(_)
    :no_evidence => trial == :no_evidence
  }
}

fn are_close(a: Int?, b: Int?, tolerance: Int) -> Bool {
  (some(first), some(second)) = (a, b) else return a == b
  (first - second).abs() <= tolerance
}

// What a trial means, for claims to refer to.

pub spec fn Trial.is_trial_of(
  self,
  kept: [Quotation],
  usual: Findings,
  method: Method,
  smoothing: Smoothing,
) -> Bool {
  @quotation_count == written_by(kept, @writer).size
    and @findings.are_those_of(all_but(kept, @writer), method, smoothing)
    and @upsets == upset_findings(usual, @findings)
}

pub spec fn upset_findings(usual: Findings, trial: Findings) -> [Finding] {
  Finding.all.filter(it => not survives(it, usual, trial))
}

pub spec fn survives(finding: Finding, usual: Findings, trial: Findings) -> Bool {
  match finding {
    :turning => match (usual.turning.crossing, trial.turning.crossing) {
      (:dated(before), :dated(after)) => -10 <= after - before <= 10
      (:in_gap(from, to), :in_gap(start, end)) => start <= to and from <= end
      (:before_evidence(_), :before_evidence(_)) => true
      (:not_reached(_), :not_reached(_)) => true
      (:no_evidence, :no_evidence) => true
      else => false
    }
    :duration => is_within_20(usual.rise.shortest(), trial.rise.shortest())
      and is_within_20(usual.rise.longest(), trial.rise.longest())
    :lead => match (usual.lead, trial.lead) {
      (:led(before, _), :led(after, _)) => before == after
      (:led(_, _), _) | (_, :led(_, _)) => false
      else => true
    }
  }
}

spec fn is_overtaking(turning: Crossing) -> Bool { turning is :dated(_) | :in_gap(_, _) }

spec fn is_within_20(before: Int?, after: Int?) -> Bool {
  if before is some(first) and after is some(second) {
    -20 <= second - first <= 20
  } else {
    before is none and after is none
  }
}

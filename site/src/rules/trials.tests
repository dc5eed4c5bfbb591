import ./curve { Smoothing }
import ./helpers {
  Sketch, analysis_of, copied_in, crowd, mixed, quote, sketched, turning_in, unmixed, yearly,
}
import ./rise { Rise }
import ./votes { Method, Weighting }

fn trials_of(quotations: [Quotation]) -> List<Trial> {
  leave_each_out(quotations, analysis_of(quotations))
}

test "a well attested change survives" {
  trials = trials_of(turning_in(1400, years: "1370-1429"))
  expect trials.size == 60 and trials.all(it => it.upsets.is_empty())
}

test "a date that rests on two writers doesn't survive the loss of either one" {
  bridge = [quote("Ari", :older, "1415"), quote("Björn", :newer, "1416")]
  trials = trials_of(yearly(:older, "1370-1399") + yearly(:newer, "1430-1459") + bridge[..])
  expect trials.filter(it => it.upsets.has(:turning)).map(it => it.writer) == ["Ari", "Björn"]
}

test "a writer with only late copies isn't tried, since they aren't counted" {
  expect trials_of([copied_in(quote("Ari", :newer, "1200"), "1650")]) == []
}

test "each finding has its own tolerance" {
  usual = Findings {
    turning: unmixed(:dated(1400)),
    rise: Rise { start: :dated(1350), end: :dated(1450) },
    lead: :led("North", 30),
  }

  expect stands(:turning, usual, Findings { ..usual, turning: unmixed(:dated(each(1390, 1410))) })
  expect not stands(:turning, usual, Findings {
    ..usual,
    turning: unmixed(:dated(each(1389, 1411))),
  })

  expect not stands(:turning, usual, Findings { ..usual, turning: unmixed(:in_gap(1395, 1425)) })
  expect stands(:duration, usual, Findings {
    ..usual,
    rise: Rise { ..usual.rise, end: :dated(1470) },
  })

  expect not stands(:duration, usual, Findings {
    ..usual,
    rise: Rise { ..usual.rise, end: :dated(1471) },
  })

  expect not stands(:duration, usual, Findings {
    ..usual,
    rise: Rise { ..usual.rise, end: :not_reached(1449) },
  })

  expect stands(:lead, usual, Findings { ..usual, lead: :led("North", 1) })
  expect not stands(:lead, usual, Findings { ..usual, lead: :unclear })
}

test "each trial matches counting again without its writer" (
  sketches: List<Sketch>,
  method: Method,
  smoothing: Smoothing,
) {
  quotations =
    sketched(sketches) + yearly(:older, "1430-1432") + yearly(:newer, "1440-1442", region: "South")
  for trial in leave_each_out(quotations, Analysis(quotations, method, smoothing)) {
    others = quotations.filter(it => it.writer != trial.writer)
    expect trial.findings == Analysis(others, method, smoothing).findings()
  }
}

test "a finding that there's no answer is upset when one appears" {
  undated = Findings {
    turning: unmixed(:in_gap(1400, 1449)),
    rise: Rise { start: :no_evidence, end: :no_evidence },
    lead: :unclear,
  }

  answered = Findings {
    turning: unmixed(:dated(1420)),
    rise: Rise { start: :dated(1400), end: :dated(1410) },
    lead: :led("North", 1),
  }

  expect upsets(undated, answered) == [:turning, :duration, :lead]
  expect upsets(undated, Findings {
    ..undated,
    turning: unmixed(:in_gap(1370, 1480)),
    lead: :too_few_regions,
  }) == []
}

test "an undated turning point is upset when it moves to another gap, or out of the evidence" {
  expect not is_same_turning(
    :in_gap(1400, 1449),
    each(Crossing.in_gap(1451, 1499), Crossing.not_reached(1399), Crossing.no_evidence),
  )
  expect not is_same_turning(:before_evidence(1400), :not_reached(1500))
  expect is_same_turning(:not_reached(1500), :not_reached(1480))
}

fn turning_stands(usual: Turning, trial: Turning) -> Bool {
  findings = Findings {
    turning: usual,
    rise: Rise { start: :no_evidence, end: :no_evidence },
    lead: :unclear,
  }

  stands(:turning, findings, Findings { ..findings, turning: trial })
}

test "a mixed turning point survives just when it stays on its side of the evidence" {
  (early, late) = (mixed(:before_evidence(1400)), mixed(:not_reached(1500)))
  expect turning_stands(early, each(mixed(:before_evidence(1420)), unmixed(:before_evidence(1400))))
  expect turning_stands(unmixed(:not_reached(1500)), late)
  expect not turning_stands(early, each(late, unmixed(:dated(1400))))
}

// The claims say nothing of a call that panics, and no sheet makes larger sums than this.
test "the largest sheet, all in two years, overflows nothing" {
  set_time_limit(2m)
  writers = crowd(1_000, :older, "1400") + crowd(1_000, :newer, "1401")
  quotations = writers.flat_map(it => List.filled(5, it))
  analysis = Analysis(quotations, Method { weighting: each(Weighting.all) }, :heavy)
  trials = leave_each_out(quotations, analysis)
  expect trials.size == 2_000 and trials.all(it => it.findings.turning.crossing == :dated(1401))
}

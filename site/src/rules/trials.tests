import ./crossing { Rise }
import ./curve { Smoothing }
import ./helpers { Sketch, copied_in, quote, sketched, yearly }
import ./votes { Method }

fn trials_of(quotations: [Quotation]) -> List<Trial> {
  leave_each_out(quotations, Analysis(quotations, Method {}, :medium))
}

test "a well attested change survives" {
  trials = trials_of(yearly(:older, "1370-1399") + yearly(:newer, "1400-1429"))
  expect trials.size == 60 and trials.all(it => it.upsets.is_empty())
}

test "a date that rests on two writers doesn't survive either" {
  bridge = [quote("Ari", :older, "1415"), quote("Björn", :newer, "1416")]
  trials = trials_of(yearly(:older, "1370-1399") + yearly(:newer, "1430-1459") + bridge[..])
  expect trials.filter(it => it.upsets.has(:turning)).map(it => it.writer) == ["Ari", "Björn"]
}

test "a writer with only late copies isn't tried, since they aren't counted" {
  expect trials_of([copied_in(quote("Ari", :newer, "1200"), "1650")]) == []
}

test "each finding has its own tolerance" {
  usual = Findings {
    turning: :dated(1400),
    rise: Rise { start: :dated(1350), end: :dated(1450) },
    lead: :led("North", 30),
  }

  expect stands(:turning, usual, Findings { ..usual, turning: :dated(each(1390, 1410)) })
  expect not stands(:turning, usual, Findings { ..usual, turning: :dated(each(1389, 1411)) })
  expect not stands(:turning, usual, Findings { ..usual, turning: :in_gap(1395, 1425) })
  expect stands(:duration, usual, Findings {
    ..usual,
    rise: Rise { ..usual.rise, end: :dated(1470) },
  })

  expect not stands(:duration, usual, Findings {
    ..usual,
    rise: Rise { ..usual.rise, end: :dated(1471) },
  })

  expect not stands(:duration, usual, Findings {
    ..usual,
    rise: Rise { ..usual.rise, end: :not_reached(1449) },
  })

  expect stands(:lead, usual, Findings { ..usual, lead: :led("North", 1) })
  expect not stands(:lead, usual, Findings { ..usual, lead: :unclear })
}

test "each trial matches counting again without its writer" (
  sketches: List<Sketch>,
  method: Method,
  smoothing: Smoothing,
) {
  quotations =
    sketched(sketches) + yearly(:older, "1430-1432") + yearly(:newer, "1440-1442", region: "South")
  for trial in leave_each_out(quotations, Analysis(quotations, method, smoothing)) {
    others = quotations.filter(it => it.writer != trial.writer)
    expect trial.findings == Analysis(others, method, smoothing).findings()
  }
}

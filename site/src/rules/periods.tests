import big { Integer }
import ./helpers { Sketch, copied_in, quote, sketched }
import ./ledger { Ledger }
import ./votes { whole }

fn measured(quotations: [Quotation], method: Method = Method {}) -> Periods {
  by_half_century(quotations, method) else panic("something is counted")
}

fn percents(quotations: [Quotation], method: Method = Method {}) -> List<Int?> {
  periods = measured(quotations, method: method)
  (periods.half_centuries + [periods.all]).map(it => it.percent)
}

test "a range is spread over its periods, and counts once in all" {
  periods = measured([quote("Ari", :older, "1340-1379"), quote("Jón", :newer, "1350")])
  expect periods.half_centuries == [
    Period { from: 1300, to: 1349, older: whole / 4, newer: 0, percent: 0 },
    Period { from: 1350, to: 1399, older: whole * 3 / 4, newer: whole, percent: 57 },
  ]
  expect (periods.all.older, periods.all.newer, periods.all.percent) == (whole, whole, some(50))
}

test "a writer's one vote is shared among periods, unless each quotation has one" {
  busy = List.filled(3, quote("Ari", :newer, "1300")) + [quote("Ari", :newer, "1350")]
  quotations = busy + [quote("Jón", :older, "1300"), quote("Helga", :older, "1350")]

  // Ari has 3/4 of a vote in the first period, and 1/4 in the second.
  expect percents(quotations) == [43, 20, 33]
  expect percents(quotations, method: Method { weighting: :by_quotation }) == [75, 50, 67]
}

test "exactly a half is rounded up, however a vote has been divided" {
  (elsewhere, date) = (each(0..40), each("1300", "1347-1353", "1290-1310"))
  own = List.filled(elsewhere, quote("Ari", :newer, "1200"))
    + List.filled(7, quote("Ari", :older, date))
    + [quote("Ari", :newer, date)]
  expect measured(own).half_centuries.last()?.percent == 13
}

test "a hair under a half is rounded down" {
  // 5,000 in 9,901 is 50.49995%.
  quotations = List.filled(4_901, quote("Ari", :older, "1300"))
    + List.filled(5_000, quote("Ari", :newer, "1300"))
  expect percents(quotations) == [50, 50]
}

test "the largest study has a share wherever it has the least part of a vote" {
  wide = List.filled(7, quote("Ari", :older, "800-2100")) + [quote("Ari", :newer, "800-2100")]
  periods = measured(wide + List.filled(9_992, quote("Ari", :newer, "800")))
  expect periods.half_centuries.size == 27 and periods.half_centuries[26].from == 2100
  expect periods.half_centuries[1..].all(it => it.percent == 13)
  each_one = Method { weighting: :by_quotation }
  expect percents(List.filled(10_000, quote("Ari", :newer, "800")), method: each_one) == [100, 100]
}

test "there's no table if nothing is counted" {
  expect by_half_century([], Method {}) is none
  expect by_half_century([copied_in(quote("Ari", :older, "1300"), "1700")], Method {}) is none
}

// The share of the years `from..=to`, by adding up fractions as they're taught in school.
fn plain_percent(quotations: [Quotation], method: Method, from: Int, to: Int) -> Int? {
  kept = quotations.filter(it => it.is_counted(method.late_copies))
  var newer = Integer.from_int(0), all = Integer.from_int(0), below = Integer.from_int(1)
  for quotation in kept {
    date = quotation.date(method.late_copies)
    var years = 0
    for year in from..=to {
      if date.has(year) { years += 1 }
    }

    own = kept.count(it => it.writer == quotation.writer)
    divisor = date.length() * if method.weighting == :by_writer { own } else { 1 }
    newer = newer.mul_int(divisor)
    if quotation.form == :newer { newer = newer.add(below.mul_int(years)) }
    all = all.mul_int(divisor).add(below.mul_int(years))
    below = below.mul_int(divisor)
  }

  if all.is_zero() { return none }
  var percent = 0
  while newer.mul_int(200).compare(all.mul_int(2 * percent + 1)) >= 0 { percent += 1 }
  percent
}

test "the shares are those of exact fractions, and the counts are the curve's" (
  sketches: List<Sketch>,
  method: Method,
) {
  quotations = sketched(sketches)
  ledger = Ledger(quotations, Method { ..method, weighting: :by_quotation })
  periods = by_half_century(quotations, method)
  expect (periods is none) == (ledger.total().writers == 0)
  table = periods else return
  for it in table.half_centuries + [table.all] {
    tally = ledger.between(it.from, it.to)
    expect (it.older, it.newer) == (tally.older, tally.newer)
    expect it.percent == plain_percent(quotations, method, it.from, it.to)
  }

  expect table.half_centuries.sum(it => it.older) == table.all.older
  expect table.half_centuries.sum(it => it.newer) == table.all.newer
}

import ./helpers { Sketch, copied_in, quote, sketched }

const by_quotation = Method { weighting: :by_quotation }

test "a range is shared evenly among its years" {
  ledger = Ledger([quote("Ari", :newer, "1400-1439")], Method {})
  expect ledger.between(1300, 1399).newer == 0
  expect ledger.between(1400, 1409).newer == whole / 4
  expect ledger.between(1410, 1500).newer == whole * 3 / 4
}

test "a writer's one vote is split among their quotations" {
  ari = [
    quote("Ari", :older, "1400"), quote("Ari", :older, "1400"), quote("Ari", :older, "1410"),
    quote("Ari", :newer, "1410"),
  ]
  quotations = ari[..] + [quote("Björn", :newer, "1410")]
  expect Ledger(quotations, Method {}).between(1405, 1415)
    == Tally { older: whole / 4, newer: whole * 5 / 4, writers: whole * 3 / 2 }
  expect Ledger(quotations, by_quotation).between(1405, 1415)
    == Tally { older: whole, newer: 2 * whole, writers: whole * 3 / 2 }
}

test "a late copy that's set aside takes none of its writer's vote" {
  quotations = [quote("Ari", :older, "1300"), copied_in(quote("Ari", :newer, "1300"), "1650")]
  expect Ledger(quotations, Method {}).total() == Tally { older: whole, writers: whole }
  expect Ledger(quotations, Method { late_copies: :by_copy }).between(1650, 1650).newer == whole / 2
}

test "the first and the last year are in the ledger" {
  quotations = [quote("Ari", :older, "800"), quote("Björn", :newer, "2100")]
  expect Ledger(quotations, Method {}).total()
    == Tally { older: whole, newer: whole, writers: 2 * whole }
}

test "the years add up to one for each quotation, and one for each writer" (
  sketches: List<Sketch>,
) {
  quotations = sketched(sketches)
  ledger = Ledger(quotations, Method { weighting: :by_quotation, late_copies: :by_copy })
  var sum = Tally {}
  for year in first_year..=last_year { sum = sum.plus(ledger.between(year, year)) }
  expect sum.older + sum.newer == whole * quotations.size
  expect sum.writers == whole * Set.of(quotations.map(it => it.writer)).size
}

test "duplicating a writer's quotations leaves the ledger as it was" (
  sketches: List<Sketch>,
  late_copies: LateCopies,
) {
  quotations = sketched(sketches)
  own = quotations.filter(it => it.writer == quotations[0].writer)
  method = Method { late_copies }
  expect Ledger(quotations + own + own, method) == Ledger(quotations, method)
}

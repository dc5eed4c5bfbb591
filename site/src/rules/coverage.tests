import ./helpers { a_hair_over_two_votes, a_hair_under_two_votes, crowd, plain_thin_runs, quote }

fn is_thin_from(gaps: Gaps, start: Int) -> Bool { gaps.thin[start - first_start] }

fn without(quotations: [Quotation], writer: Str) -> Gaps {
  Coverage(quotations, :set_aside)
    .gaps_without(writer, quotations.filter(it => it.writer == writer))
}

test "votes that are too close to two for the quick count are counted exactly" {
  expect is_thin_from(Coverage(a_hair_under_two_votes(), :set_aside).gaps, 1390)
  expect not is_thin_from(Coverage(a_hair_over_two_votes(), :set_aside).gaps, 1390)

  // Each of these has 1/29 of a vote in any 25 years, which the quick count has to round.
  expect not is_thin_from(Coverage(crowd(58, :older, "1001-1725"), :set_aside).gaps, 1390)
}

test "votes that are very close to two once a writer is left out are counted exactly" {
  ari = quote("Ari", :newer, "1400")
  expect is_thin_from(without(a_hair_under_two_votes() + [ari], "Ari"), 1390)
  expect not is_thin_from(without(a_hair_over_two_votes() + [ari], "Ari"), 1390)
}

// With these dates and so few writers, runs often hold exactly two votes.
table Dating | text: Str {
  year       | "1400"
  third      | "1375-1449"
  thirds     | "1400-1474"
  half       | "1400-1449"
  awkward    | "1390-1418"
  rest       | "1419-1447"
}

type Scribe = ari | bjarni | einar | flosi | gunnar | helga

test "the gaps match a slow, plain count, with every writer and without each" (
  rows: List<(Scribe, Dating)>,
  absent: Scribe,
) {
  quotations = rows.map(((scribe, dating)) => quote(scribe.name, :older, dating.text))
  others = quotations.filter(it => it.writer != absent.name)
  (from, to) = (1360 - first_start, 1460 - first_start)
  plain = plain_thin_runs(quotations, :set_aside, 1360, 1460)
  expect Coverage(quotations, :set_aside).gaps.thin[from..to] == plain
  expect thin_runs(quotations, :set_aside)[from..to] == plain
  expect without(quotations, absent.name).thin[from..to]
    == plain_thin_runs(others, :set_aside, 1360, 1460)
}

import ./rules/helpers { analysis_of, copied_in, quote, turning_in, yearly }

fn lead_detail(quotations: [Quotation]) -> Text {
  analysis = analysis_of(quotations)
  leadership(analysis, analysis.findings().lead).detail
}

expect listed(["a"]) == "a" and listed(["a", "b", "c"]) == "a, b and c"

test "a length says only what's known" {
  expect length(Bounds { low: 1, high: 1 }) == "1 year"
  expect length(Bounds { low: 20, high: 70 }) == "20 to 70 years"
  expect length(Bounds { low: 20 }) == "At least 20 years"
  expect length(Bounds { high: 70 }) == "At most 70 years"
  expect length(Bounds {}) == "Unknown"
}

test "a turning point outside the evidence is declined, with the reason" {
  expect turning(analysis_of(yearly(:newer, "1400-1450")).country)
    == undated("It isn’t seen after the evidence begins, in 1401.")
  expect turning(analysis_of(yearly(:older, "1400-1450")).country)
    == undated("It isn’t seen before the evidence ends, in 1449.")
  expect turning(analysis_of([]).country) == undated("There are too few writers, too far apart.")
}

test "a lead over a region that isn't dated is only a least margin" {
  north = turning_in(1400, years: "1350-1450")
  south = yearly(:older, "1350-1429", region: "South")
  expect lead_detail(north + turning_in(1430, years: "1350-1480", region: "South"))
    == "It turned 30 years before the next."
  expect lead_detail(north + south) == "It turned at least 29 years before the next."
  expect lead_detail(north) == "Fewer than two regions have enough evidence."
}

test "a lead says if a region had too little evidence to be compared" {
  north = turning_in(1400, years: "1350-1450")
  south = turning_in(1430, years: "1350-1480", region: "South")
  west = List.filled_by(10, i => quote("Writer {i}", :newer, "{1200 + 26 * i}", region: "West"))
  expect lead_detail(north + south + west)
    == "It turned 30 years before the next. West has too little evidence to compare."
  expect lead_detail(north + south + west + [quote("Ari", :newer, "1200", region: "East")])
    == "It turned 30 years before the next. 2 regions have too little evidence to compare."

  // A region that has only late copies changes nothing.
  expect lead_detail(north + south + west.map(it => copied_in(it, "1900")))
    == "It turned 30 years before the next."
}

test "regions that turned in the same year have no leader, and the page says why" {
  north = turning_in(1400, years: "1350-1450")
  south = turning_in(1400, years: "1350-1450", region: "South")
  expect lead_detail(north + south) == "The earliest regions turned in the same year."
}

test "a quotation says what it counts for" {
  (letter, saga) = (quote("Ari", :older, "1400"), quote("Ari", :newer, "1410-1430"))
  late = copied_in(saga, "1650")
  all = [letter, saga, late, quote("Björn", :newer, "1400")]
  expect counting(letter, all, Method {}) == "1/2 of its writer’s vote, in 1400."
  expect counting(saga, all, Method { weighting: :by_quotation })
    == "One vote, spread over 1410–1430."
  expect counting(late, all, Method {}).starts_with("Set aside.")
  expect counting(late, all, Method { late_copies: :by_copy })
    == "1/3 of its writer’s vote, in 1650."
  expect [letter, copied_in(saga, "1440"), late].map(it => copying(it))
    == ["Original", "1440", "1650, late"]
}

test "a lead that's smaller than the bands says so" {
  north = turning_in(1400, years: "1350-1450")
  south = turning_in(1405, years: "1350-1450", region: "South")
  expect lead_detail(north + south)
    == "It turned 5 years before the next, though that’s within the uncertainty."
}

test "writers who upset different findings aren't each said to upset them all" {
  analysis = analysis_of(yearly(:older, "1400-1450"))
  ari = Trial {
    writer: "Ari",
    quotation_count: 1,
    findings: analysis.findings(),
    upsets: [:duration, :lead],
  }

  expect survival(analysis, [ari]).detail
    == "Leaving out Ari changes the duration and the leading region."
  expect survival(analysis, [ari, Trial { ..ari, writer: "Björn", upsets: [:lead] }]).detail
    == "Leaving out any of 2 writers changes the duration or the leading region."
}

test quotation_count {
  0                  => "0"
  1                  => "<0.1"
  49_999_999         => "<0.1"
  50_000_000         => "0.1"
  999_999_999        => "1"
  12_340_000_000     => "12.3"
  10_000_000_000_000 => "10000"
}

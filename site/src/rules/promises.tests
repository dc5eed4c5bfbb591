import random
import ./helpers { Few, Sketch, analysis_of, copied_in, sketched, turning_in, unplaced, yearly }

// Enough for a curve in both regions, and a leader, which the sketches then disturb.
fn history(sketches: [Sketch]) -> List<Quotation> {
  north = turning_in(1430, years: "1400-1459")
  south = turning_in(1450, years: "1420-1479", region: "South")
  north + south + sketched(sketches)
}

fn shuffled(take rows: List<Quotation>, seed: u32) -> List<Quotation> {
  var rng = random.new(seed)
  rng.shuffle(edit rows)
  rows
}

test "the history that these tests start from has all three findings" {
  findings = analysis_of(history([])).findings()
  expect findings.turning.crossing is :dated(_) and findings.rise.end is :dated(_)
  expect findings.lead == :led("North", 20)
}

test "shuffling the rows changes nothing" (sketches: List<Sketch>, seed: u32, method: Method) {
  rows = history(sketches)
  expect Analysis(shuffled(rows, seed), method, :light) == Analysis(rows, method, :light)
}

test "a writer's rows can be scattered through the sheet any number of times" (
  sketches: List<Sketch>,
  seed: u32,
  extra: Few,
) {
  rows = history(sketches)
  own = rows.filter(it => it.writer == rows[rows.size - 1].writer)
  padded = shuffled(rows + own.flat_map(it => List.filled(extra, it)), seed)
  expect analysis_of(padded) == analysis_of(rows)
}

test "late copies anywhere change no finding, even from a region that has nothing else" (
  sketches: List<Sketch>,
  forged: List<Sketch>,
  seed: u32,
) {
  rows = history(sketches)
  late = (sketched(forged) + yearly(:newer, "1400-1409", region: "East")).map(
    it => copied_in(it, "1900")
  )
  (before, after) = (analysis_of(rows), analysis_of(shuffled(rows + late, seed)))
  expect after.findings() == before.findings() and after.country == before.country
  expect after.regions[0].series.turning.crossing == :no_evidence
    and after.regions[1..] == before.regions
}

test "unplaced quotations change no region, and not the lead" (
  sketches: List<Sketch>,
  others: List<Sketch>,
  seed: u32,
  method: Method,
) {
  rows = history(sketches)
  before = Analysis(rows, method, :medium)
  after = Analysis(shuffled(rows + unplaced(sketched(others)), seed), method, :medium)
  expect after.regions == before.regions and after.findings().lead == before.findings().lead
}

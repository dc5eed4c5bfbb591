// Puts the findings into words.
import ./rules/analysis { Analysis, Findings, Series }
import ./rules/crossing { Crossing }
import ./rules/curve { Curve }
import ./rules/lead { Lead }
import ./rules/quotation { Quotation }
import ./rules/rise { Rise }
import ./rules/trials { Finding, Trial }
import ./rules/turning { Turning }
import ./rules/votes { Method, whole }
import ./rules/years { Bounds, Span }
import ./studies/rows { Row, writer_count }

// A short answer, and a sentence that backs it up.
pub data Answer { figure: Text, detail: Text }

pub fn years(count: Int) -> Text { count.with_noun("year", "years") }

pub fn percent(share: F64) -> Text { "{(share * 100.0).to_fixed(0)}%" }

// Takes billionths of a quotation, and gives the nearest tenth. Only none at all is "0".
pub fn quotation_count(parts: Int) -> Text {
  tenths = (10 * parts + whole / 2) / whole
  if tenths == 0 and parts > 0 { return "<0.1" }
  if tenths % 10 == 0 { "{tenths / 10}" } else { "{tenths / 10}.{tenths % 10}" }
}

// Joins names as in "a, b and c".
pub fn listed(names: [Text], joiner: Str = "and") -> Text {
  last = names.last() else return ""
  if names.size == 1 { last } else { "{names[..names.size - 1].join(", ")} {joiner} {last}" }
}

pub fn reading(curve: Curve, year: Int) -> Text {
  point = curve.at(year) else return "{year}: too little evidence"
  (low, high) = point.band()
  "{year}: {percent(point.share())} (band {percent(low)} to {percent(high)})"
}

pub fn when(crossing: Crossing) -> Text {
  match crossing {
    :dated(year) => "{year}"
    :in_gap(from, to) => "in the gap of {from}–{to}"
    :before_evidence(year) => "by {year}"
    :not_reached(year) => "not by {year}"
    :no_evidence => "too little evidence"
  }
}

pub fn when_turned(turned: Turning) -> Text {
  if not turned.is_mixed { return when(turned.crossing) }
  if turned.crossing is :before_evidence(_) { "mixed, mostly newer" } else { "mixed, mostly older" }
}

pub fn turning(series: Series) -> Answer {
  if series.turning.is_mixed { return undated("The curve crosses half both ways.") }
  match series.turning.crossing {
    :dated(year) => Answer { figure: "{year}", detail: allowed(series.plausible_years()) }
    :in_gap(from, to) => undated("It falls in a gap in the evidence, {from}–{to}.")
    :before_evidence(year) => undated("It isn’t seen after the evidence begins, in {year}.")
    :not_reached(year) => undated("It isn’t seen before the evidence ends, in {year}.")
    :no_evidence => undated("There are too few writers, too far apart.")
  }
}

pub fn regional_turning(series: Series) -> Text {
  answer = turning(series)
  "{if series.turning.crossing is :dated(_) { "Turned in " } else { "" }}{answer.figure}. {answer.detail}"
}

fn undated(reason: Str) -> Answer { Answer { figure: "Not dated", detail: reason } }

fn allowed(plausible: Bounds) -> Text {
  match (plausible.low, plausible.high) {
    (some(low), some(high)) => "The band allows {low} to {high}."
    (some(low), none) => "The band allows any year from {low} on."
    (none, some(high)) => "The band allows any year up to {high}."
    (none, none) => "The band is too wide to rule out any year."
  }
}

pub fn length(bounds: Bounds) -> Text {
  match (bounds.low, bounds.high) {
    (some(low), some(high)) => if low == high { years(low) } else { "{low} to {years(high)}" }
    (some(low), none) => "At least {years(low)}"
    (none, some(high)) => "At most {years(high)}"
    (none, none) => "Unknown"
  }
}

pub fn duration(rise: Rise) -> Answer {
  detail = if rise.start == :no_evidence {
    "There’s no curve to measure."
  } else {
    "From 20% ({when(rise.start)}) to 80% ({when(rise.end)})."
  }

  Answer { figure: length(rise.years()), detail }
}

pub fn leader(lead: Lead) -> Text { lead.region() else "No clear leader" }

pub fn leadership(analysis: Analysis, lead: Lead) -> Answer {
  compared = analysis.regions.filter(it => it.series.turning.crossing != :no_evidence)
  is_exact = compared.all(it => it.series.turning.crossing is :dated(_))
  detail = match lead {
    :led(name, margin) => {
      caveat = if analysis.is_band_ahead(name) {
        ""
      } else {
        ", though that’s within the uncertainty"
      }

      "It turned {if is_exact { "" } else { "at least " }}{years(margin)} before the next{caveat}.{left_out(analysis)}"
    }
    :unclear => if is_exact {
      "The earliest regions turned in the same year."
    } else {
      "No region can be shown to have turned first."
    }
    :too_few_regions => "Fewer than two regions have enough evidence."
  }

  Answer { figure: leader(lead), detail }
}

// A region that has counted quotations, but no curve, may have turned before the leader.
fn left_out(analysis: Analysis) -> Text {
  thin = analysis.regions.filter(
    it => it.series.turning.crossing == :no_evidence and it.series.ledger.total().writers > 0
  )
  match thin {
    [] => ""
    [region] => " {region.name} has too little evidence to compare."
    else => " {thin.size} regions have too little evidence to compare."
  }
}

pub fn survival(analysis: Analysis, trials: [Trial]) -> Answer {
  spec is_tested = analysis.has_a_curve() and trials.size > 0
  claim (result.figure == "Untested") == not is_tested
  claim (result.figure == "It survives")
    == (is_tested and every trial in trials { trial.upsets.size == 0 })

  if not analysis.has_a_curve() or trials.is_empty() {
    return Answer { figure: "Untested", detail: "There’s no finding to test yet." }
  }

  upsetting = trials.filter(it => not it.upsets.is_empty())
  if upsetting.is_empty() {
    return Answer {
      figure: "It survives",
      detail: "No finding rests on any one of {trials.size.with_noun("writer", "writers")}.",
    }
  }

  upset = Finding.all.filter(finding => upsetting.any(it => it.upsets.has(finding)))
  who = if upsetting.size == 1 { upsetting[0].writer } else { "any of {upsetting.size} writers" }
  joiner = if upsetting.all(it => it.upsets == upset) { "and" } else { "or" }
  Answer {
    figure: "It’s fragile",
    detail: "Leaving out {who} changes {listed(upset.map(it => it.label), joiner: joiner)}.",
  }
}

pub fn verdict(analysis: Analysis, trial: Trial) -> Text {
  claim (result == "Stands") == (analysis.has_a_curve() and trial.upsets.size == 0)

  if not analysis.has_a_curve() { return "Untested" }
  if trial.upsets.is_empty() { return "Stands" }
  "Changes {listed(trial.upsets.map(it => it.label))}"
}

// A date as it was typed. In full, it's followed by the years that it stands for.
fn dating(span: Span, typed: Text?, is_in_full: Bool) -> Text {
  words = typed else return span.text()
  if is_in_full { "{words} ({span.text()})" } else { words }
}

pub fn composing(quotation: Quotation, is_in_full: Bool = false) -> Text {
  dating(quotation.composed, quotation.composed_wording, is_in_full)
}

pub fn copying(quotation: Quotation, is_in_full: Bool = false) -> Text {
  copied = dating(quotation.copied, quotation.copied_wording, is_in_full)
  if quotation.is_late_copy() { return "{copied}, late" }
  if not quotation.is_original() { return copied }
  if quotation.copied_wording is none { "Original" } else { "Original, {copied}" }
}

// What a quotation adds to the curve.
pub fn counting(quotation: Quotation, all: [Quotation], method: Method) -> Text {
  if not quotation.is_counted(method.late_copies) {
    return "Set aside. So late a copy may show the scribe’s form, and not the writer’s."
  }

  own = all.count(it => it.writer == quotation.writer and it.is_counted(method.late_copies))
  weight = if method.weighting == :by_quotation or own == 1 {
    "One vote"
  } else {
    "1/{own} of its writer’s vote"
  }

  date = quotation.date(method.late_copies)
  if date.length() == 1 {
    "{weight}, in {date.text()}."
  } else {
    "{weight}, spread over {date.text()}."
  }
}

pub fn extent(rows: [Row]) -> Text {
  (writers, late) = (writer_count(rows), rows.count(it => it.is_late_copy()))
  "{rows.size.with_noun("quotation", "quotations")} by {writers.with_noun("writer", "writers")}, with {late.with_noun("late copy", "late copies")}"
}

// Short ways to write quotations in tests.
import big { Integer }
import ./analysis { Analysis, Series }
import ./crossing { Crossing }
import ./crowds { Weights }
import ./curve { Point, Smoothing }
import ./quotation { Form, LateCopies, Quotation }
import ./turning { Turning }
import ./votes { Method, whole }
import ./years { Span }

pub fn span(text: Str) -> Span { Span.read(text) else panic("that isn't a span") }

pub fn quote(writer: Str, form: Form, date: Str, region: Text? = "North") -> Quotation {
  spelling = if form == :older { "ek" } else { "eg" }
  Quotation { form, writer, region, composed: span(date), copied: span(date), spelling }
}

pub fn copied_in(quotation: Quotation, date: Str) -> Quotation {
  Quotation { ..quotation, copied: span(date) }
}

pub fn unmixed(crossing: Crossing) -> Turning { Turning { crossing } }

pub fn mixed(end: Crossing) -> Turning { Turning { crossing: end, is_mixed: true } }

pub type Few = Int where 0 <= it <= 11
pub type Offset = Int where 0 <= it <= 90

// A generated quotation. There are few writers and years to choose from, so that they overlap.
pub data Sketch {
  writer: Few,
  form: Form,
  is_northern: Bool?,  // It's none for an unplaced quotation.
  start: Offset,
  length: Few,
  delay: Offset,
  head_start: Few,  // It can take the copy's date back until each date limits the other.
}

pub fn sketched(sketches: [Sketch]) -> List<Quotation> {
  sketches.map(it => {
    (from, to) = (1400 + it.start, 1400 + it.start + 4 * it.length)
    region: Text? = it.is_northern.map(is_so => if is_so { "North" } else { "South" })
    original = quote("Writer {it.writer}", it.form, "{from}-{to}", region: region)
    shift = it.delay - 4 * it.head_start
    copied_in(original, "{from + shift}-{max(to + shift, from)}")
  })
}

pub fn unplaced(quotations: [Quotation]) -> List<Quotation> {
  quotations.map(it => Quotation { ..it, region: none })
}

// A different writer for every year of `span`, each with one exactly dated quotation.
pub fn yearly(form: Form, years: Str, region: Str = "North") -> List<Quotation> {
  dates = span(years)
  List.filled_by(dates.length(), i => {
    year = dates.from + i
    quote("{region} {form.name} {year}", form, "{year}", region: region)
  })
}

// A change overnight: the older form in each year before `year`, and the newer from then on.
pub fn turning_in(year: Int, years: Str = "1300-1499", region: Str = "North") -> List<Quotation> {
  dates = span(years)
  yearly(:older, "{dates.from}-{year - 1}", region: region)
    + yearly(:newer, "{year}-{dates.to}", region: region)
}

// For each (some, all), a writer with `all` quotations, of which `some` are from 1400 and the rest
// from 900.
fn fractions_of_votes(fractions: [(Int, Int)]) -> List<Quotation> {
  fractions.flat_map(((part, all)) => {
    List.filled_by(
      all,
      i => quote("Writer of {all}", :older, if i < part { "1400" } else { "900" }),
    )
  })
}

// In 1400, these come to two votes less 1/16,450,969,291,901.
pub fn a_hair_under_two_votes() -> List<Quotation> {
  fractions_of_votes([(18, 29), (2, 31), (3, 37), (10, 41), (20, 43), (6, 53), (14, 67), (16, 79)])
}

// And these come to two votes and 1/17,787,435,718,411.
pub fn a_hair_over_two_votes() -> List<Quotation> {
  fractions_of_votes([(2, 29), (9, 31), (19, 37), (12, 41), (23, 43), (11, 53), (3, 59), (4, 97)])
}

// So many different writers, each with one quotation of this date.
pub fn crowd(count: Int, form: Form, date: Str, region: Str = "North") -> List<Quotation> {
  List.filled_by(count, i => quote("{region} {form.name} {date} {i}", form, date, region: region))
}

// So many different writers for every year of `years`, each with one exactly dated quotation.
pub fn crowded(count: Int, form: Form, years: Str, region: Str = "North") -> List<Quotation> {
  yearly(form, years).flat_map(it => crowd(count, form, it.composed.text(), region: region))
}

// For each start in `from..to`, whether its 25 years hold fewer than two votes. This adds up
// fractions as they're taught in school.
pub fn plain_thin_runs(
  quotations: [Quotation],
  late_copies: LateCopies,
  from: Int,
  to: Int,
) -> List<Bool> {
  kept = quotations.filter(it => it.is_counted(late_copies))
  counts = kept.map(it => kept.count(other => other.writer == it.writer))
  List.filled_by(to - from, i => {
    var above = Integer.from_int(0), below = Integer.from_int(1)
    for at, quotation in kept {
      date = quotation.date(late_copies)
      var years = 0
      for year in from + i..from + i + 25 {
        if date.has(year) { years += 1 }
      }

      if years == 0 { continue }
      divisor = date.length() * counts[at]
      above = above.mul_int(divisor).add(below.mul_int(years))
      below = below.mul_int(divisor)
    }

    above.compare(below.mul_int(2)) < 0
  })
}

pub fn analysis_of(quotations: [Quotation], method: Method = Method {}) -> Analysis {
  Analysis(quotations, method, :medium)
}

pub fn points_of(quotations: [Quotation], smoothing: Smoothing = :medium) -> List<Point> {
  Series(quotations, Method {}, smoothing).curve.points
}

// A point for each year from 1400, with these shares, and a hundred writers behind each.
pub fn with_shares(percents: [Int]) -> List<Point> {
  List.filled_by(percents.size, i => Point {
    year: 1400 + i,
    weights: Weights {
      older: 100 - percents[i],
      newer: percents[i],
      writers: 100 * whole,
      squared: 100 * whole,
    },
  })
}

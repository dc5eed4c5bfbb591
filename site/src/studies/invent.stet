// Invents quotations from a known history, which the page then has to find again.
import random { Rng }
import ../rules/quotation { Form, Quotation }
import ../rules/years { Span }
import ./phrases { Clause }

const career_years = 24

// Icelanders went on copying books by hand until about then.
const last_copying_year = 1900

// The newer form reaches half in `turning_year`, and a writer appears every `writer_interval`
// years.
pub data Province { name: Text, turning_year: Int, writer_interval: Int = 6 }

pub data History {
  seed: Int,
  older: Text,
  newer: Text,
  openings: List<Clause>,
  years: Span,
  provinces: List<Province>,
  rise_years: Int,  // From a fifth to four fifths.
  late_copy_rate: F64 = 0.1,
  lost_years: Span? = none,
  zealot: Zealot? = none,
}

fn History.word(self, form: Form) -> Str {
  if form == :newer { @newer } else { @older }
}

// One writer who leaves a great many quotations, all in the newer form.
pub data Zealot { name: Text, region: Text, years: Span, count: Int }

pub fn invent(history: History) -> List<Quotation> {
  var rng = random.new(history.seed)
  var names = phrases.all_names()
  rng.shuffle(edit names)

  var quotations = List<Quotation>()
  for province in history.provinces {
    for start in history.years.from..history.years.to - career_years by province.writer_interval {
      writer = names.pop() else panic("there are more names than writers")
      quotations.append(career(edit rng, history, province, writer, start + rng.below(5)))
    }
  }

  if history.zealot is some(zealot) { quotations.append(outpouring(edit rng, history, zealot)) }
  if history.lost_years is some(lost) { quotations.retain(it => not it.composed.overlaps(lost)) }
  quotations.sorted_by(it => it.composed.from + it.composed.to)
}

fn career(
  edit rng: Rng,
  history: History,
  province: Province,
  writer: Str,
  start: Int,
) -> List<Quotation> {
  // Some writers are ahead of their time, and some behind it.
  own_turning_year = province.turning_year + rng.between(-20, 20)
  var quotations = List<Quotation>()
  for _ in 0..rng.between(2, 7) {
    year = start + rng.below(career_years)
    composed = dated_around(edit rng, year)
    is_late = rng.chance(history.late_copy_rate)
    copied = if is_late {
      dated_around(edit rng, min(year + rng.between(180, 240), last_copying_year))
    } else {
      prompt_copy(edit rng, composed)
    }

    // Most late scribes write the form of their own day.
    spelled_in = if is_late and rng.chance(0.85) { copied.from } else { year }
    is_newer = rng.chance(logistic(spelled_in - own_turning_year, history.rise_years))
    form: Form = if is_newer { :newer } else { :older }
    (text, translation) = sentence(edit rng, history, form)
    quotations.push(Quotation {
      form,
      writer,
      region: province.name,
      composed,
      copied,
      spelling: history.word(form),
      text,
      translation,
    })
  }

  quotations
}

fn outpouring(edit rng: Rng, history: History, zealot: Zealot) -> List<Quotation> {
  List.filled_by(zealot.count, _ => {
    composed = dated_around(edit rng, rng.between(zealot.years.from, zealot.years.to))
    (text, translation) = sentence(edit rng, history, :newer)
    Quotation {
      form: :newer,
      writer: zealot.name,
      region: zealot.region,
      composed,
      copied: composed,
      spelling: history.newer,
      text,
      translation,
    }
  })
}

// The odds grow sixteenfold between a fifth and four fifths.
fn logistic(years_past_turning: Int, rise_years: Int) -> F64 {
  1.0 / (1.0 + 16.0.pow(-F64(years_past_turning) / F64(rise_years)))
}

// Letters and deeds carry their year. Anything else is dated by its script.
fn dated_around(edit rng: Rng, year: Int) -> Span {
  if rng.chance(0.4) { return Span { from: year, to: year } }
  Span { from: year - rng.between(1, 14), to: year + rng.between(1, 14) }
}

fn prompt_copy(edit rng: Rng, composed: Span) -> Span {
  if rng.chance(0.6) { return composed }
  delay = rng.between(5, 20)
  Span { from: composed.from + delay, to: composed.to + delay }
}

fn sentence(edit rng: Rng, history: History, form: Form) -> (Text, Text) {
  opening = history.openings[rng.below(history.openings.size)]
  ending = phrases.endings[rng.below(phrases.endings.size)]
  (
    "{opening.icelandic.replace("_", history.word(form))}{ending.icelandic}.",
    "{opening.english}{ending.english}.",
  )
}

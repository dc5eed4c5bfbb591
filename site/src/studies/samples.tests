import ../rules/analysis { Analysis }
import ../rules/helpers { analysis_of }
import ../rules/trials { leave_each_out }
import ../rules/votes { Method }

fn turning_year(analysis: Analysis) -> Int {
  analysis.country.turning.year() else panic("it should be dated")
}

test "the history behind the first study is found again" {
  // Its regions were made to turn in 1335, 1375, 1395 and 1425.
  analysis = analysis_of(Sample.man.study().rows)
  expect (turning_year(analysis) - 1383).abs() <= 10
  expect analysis.findings().lead.region() == "Norðurland"
  expect leave_each_out(Sample.man.study().rows, analysis).all(it => it.upsets.is_empty())
}

test "a naive count puts the first study's change a century early" {
  rows = Sample.man.study().rows
  naive = Method { weighting: :by_quotation, late_copies: :by_composition }
  early_by = turning_year(analysis_of(rows)) - turning_year(analysis_of(rows, method: naive))
  expect 100 <= early_by <= 130
}

test "the second study turns in its gap" {
  expect analysis_of(Sample.i.study().rows).country.turning.crossing == :in_gap(1401, 1447)
}

test "the third study's lead rests on one writer" {
  rows = Sample.we.study().rows
  trials = leave_each_out(rows, analysis_of(rows))
  expect trials.flat_map(it => it.upsets) == [:lead]
}

test "every invented quotation has its own form in it, and was copied after it was composed" {
  study = each(Sample.all).study()
  for quotation in study.rows {
    expect quotation.spelling == study.word(quotation.form)
    expect quotation.text.contains(" {quotation.spelling} ")
    expect quotation.composed.from <= quotation.copied.from and quotation.copied.to < 1920
  }
}

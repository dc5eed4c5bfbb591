import ../rules/analysis { Analysis }
import ../rules/trials { leave_each_out }
import ../rules/votes { Method }

fn analysis_of(sample: Sample, method: Method = Method {}) -> Analysis {
  Analysis(sample.study().rows, method, :medium)
}

fn turning_year(analysis: Analysis) -> Int {
  analysis.country.turning.year() else panic("it should be dated")
}

test "the history behind the first study is found again" {
  // Its regions were made to turn in 1335, 1375, 1395 and 1425.
  analysis = analysis_of(:man)
  expect (turning_year(analysis) - 1383).abs() <= 10
  expect analysis.findings().lead.region() == "Norðurland"
  expect leave_each_out(Sample.man.study().rows, analysis).all(it => it.upsets.is_empty())
}

test "a naive count puts the first study's change a century early" {
  naive =
    analysis_of(:man, method: Method { weighting: :by_quotation, late_copies: :by_composition })
  expect 100 <= turning_year(analysis_of(:man)) - turning_year(naive) <= 130
}

test "the second study turns in its gap" {
  expect analysis_of(:i).country.turning.crossing == :in_gap(1401, 1447)
}

test "the third study's lead rests on one writer" {
  trials = leave_each_out(Sample.we.study().rows, analysis_of(:we))
  expect trials.flat_map(it => it.upsets) == [:lead]
}

test "every invented quotation has its own form in it, and was copied after it was composed" {
  study = each(Sample.all).study()
  for quotation in study.rows {
    expect quotation.spelling == study.word(quotation.form)
    expect quotation.text.contains(" {quotation.spelling} ")
    expect quotation.composed.from <= quotation.copied.from and quotation.copied.to < 1920
  }
}

// What's on the scholar's desk: the study, how it's measured, and all that follows from those.
import ./rules/analysis { Analysis, Series }
import ./rules/curve { Smoothing }
import ./rules/ledger { Ledger }
import ./rules/trials { leave_each_out }
import ./rules/votes { Method }
import ./studies/samples { Sample }

// Every quotation taken at face value, for comparison.
const naive_method = Method { weighting: :by_quotation, late_copies: :by_composition }

pub var sample = Sample.man
pub var method = Method {}
pub var smoothing = Smoothing.medium

// The position of the quotation that's being read. It's cleared whenever the list changes.
pub var chosen: Int? = none

pub live study = @sample.study()
pub live quotations = @study.quotations
pub live analysis = Analysis(@quotations, @method, @smoothing)
pub live findings = @analysis.findings()
pub live trials = leave_each_out(@quotations, @analysis)
pub live naive = Series(Ledger(@quotations, naive_method), @smoothing)

pub fn open(sample: Sample) {
  @sample = sample
  @chosen = none
}

pub fn choose(index: Int?) { @chosen = index }

pub fn count_by(method: Method) { @method = method }

pub fn smooth_by(smoothing: Smoothing) { @smoothing = smoothing }

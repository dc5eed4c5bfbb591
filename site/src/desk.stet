// What's on the scholar's desk: the study, how it's measured, and all that follows from those.
import ./rules/analysis { Analysis, Series }
import ./rules/curve { Smoothing }
import ./rules/experiments { Experiment, after_all, forgery_count }
import ./rules/periods { by_half_century }
import ./rules/quotation { most_quotations }
import ./rules/trials { leave_each_out }
import ./rules/votes { Method }
import ./shelf { Choice }
import ./studies/samples { Sample }

// Every quotation taken at face value, for comparison.
const naive_method = Method { weighting: :by_quotation, late_copies: :by_composition }

var opened: Choice = :sample(:man)
pub var times_opened = 0
pub var tried = List<Experiment>()
pub var method = Method {}
pub var smoothing = Smoothing.medium

// The position in `listed` of the quotation that's being read. It's cleared whenever that changes.
pub var chosen: Int? = none

// Another tab may remove the scholar's own study while it's open here.
pub live choice: Choice = if @opened == :own and shelf.own is none {
  :sample(:man)
} else {
  @opened
}

pub live study = if @choice is :sample(sample) {
  sample.study()
} else {
  shelf.own else Sample.man.study()
}

live evidence = @study.evidence()
live aftermath = after_all(@evidence, @tried)
pub live quotations = @aftermath.quotations
pub live skipped = @aftermath.skipped
pub live analysis = Analysis(@quotations, @method, @smoothing)
pub live findings = @analysis.findings()
pub live trials = leave_each_out(@quotations, @analysis)
pub live periods = by_half_century(@quotations, @method)
pub live naive = Series(@quotations, naive_method, @smoothing)

// What the table lists: those quotations, in the same positions, and then the rows marked neither.
pub live listed = @quotations + @study.uncounted()

// The same two curves without the experiments.
pub live untouched = Series(@evidence, @method, @smoothing)
pub live untouched_naive = Series(@evidence, naive_method, @smoothing)

pub fn open(choice: Choice) {
  @opened = choice
  @times_opened += 1
  @tried = []
  @chosen = none
}

pub fn choose(index: Int?) { @chosen = index }

pub fn count_by(method: Method) { @method = method }

pub fn smooth_by(smoothing: Smoothing) { @smoothing = smoothing }

pub fn can_try(experiment: Experiment) -> Bool {
  added = match experiment {
    :duplicate(writer) => @quotations.count(it => it.writer == writer)
    :forge(_, _) => forgery_count
    :leave_out(_) | :burn(_) => 0
  }

  @quotations.size + added <= most_quotations
}

pub fn try_out(experiment: Experiment) {
  @tried.push(experiment)
  @chosen = none
}

pub fn take_back(position: Int) {
  @tried.remove(position)
  @chosen = none
}

// The experiments and the chosen quotation mean nothing once another tab has changed the sheet.
pub fn reopen_own() {
  if @opened == :own { open(@choice) }
}

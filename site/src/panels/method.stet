// The choices about how to count.
import ../desk
import ../rules/curve { Smoothing }
import ../rules/quotation { LateCopies }
import ../rules/votes { Method, Weighting }

pub view MethodChoices() {
  <div class="method">
    <Choices question="One vote for">
      for weighting in Weighting.all {
        <Choice
          label={weighting.label}
          is_chosen={desk.method.weighting == weighting}
          on.click={desk.count_by(Method { ..desk.method, weighting })}
        />
      }
    </Choices>
    <Choices question="Late copies">
      for late_copies in LateCopies.all {
        <Choice
          label={late_copies.label}
          is_chosen={desk.method.late_copies == late_copies}
          on.click={desk.count_by(Method { ..desk.method, late_copies })}
        />
      }
    </Choices>
    <Choices question="Smoothing">
      for smoothing in Smoothing.all {
        <Choice
          label={smoothing.label}
          is_chosen={desk.smoothing == smoothing}
          on.click={desk.smooth_by(smoothing)}
        />
      }
    </Choices>
  </div>
}

view Choices(question: Str, children: view()) {
  <div>
    <span class="caption" aria-hidden="true">{question}</span>
    <div class="segmented" role="group" aria-label={question}>children()</div>
  </div>
}

view Choice(label: Str, is_chosen: Bool, ...button) {
  <button class="small" aria-pressed={is_chosen} ...>{label}</button>
}

// These go beside the findings, so that nobody quotes one without knowing how it was reached.
pub view Cautions() {
  if not desk.tried.is_empty() {
    <span class="badge warning">
      "After {desk.tried.size.with_noun("experiment", "experiments")}"
    </span>
  }
  if desk.method.weighting == :by_quotation {
    <span class="badge warning">"A prolific writer can sway this"</span>
  }
  if desk.method.late_copies != :set_aside {
    <span class="badge warning">"Late copies can sway this"</span>
  }
}

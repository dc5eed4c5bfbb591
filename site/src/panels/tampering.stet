// Invites the scholar to tamper with the evidence, and shows what that did.
import icons { Icon }
import ../desk
import ../rules/experiments { Experiment, forgery_count, most_prolific }
import ../rules/turning { Turning }
import ../rules/years { Span }

// A fire reaches this far on each side of the turning point, which is enough to leave a gap.
const fire_years = 20

pub view Experiments() {
  live prolific = most_prolific(desk.quotations)
  live early_years = early_part(desk.untouched.curve.stretches)
  live fire = desk.findings.turning.year().map(year => around(year))

  <section class="leaf experiments" aria-labelledby="experiments-title">
    <h3 id="experiments-title">"Try to fool it"</h3>
    <ExperimentButton experiment={@prolific.map(it => Experiment.duplicate(it))}>
      <Icon name={icons.copy_plus}/>"Duplicate the busiest writer"
    </ExperimentButton>
    <ExperimentButton experiment={@early_years.map(it => Experiment.forge(it, desk.study.newer))}>
      <Icon name={icons.feather}/>"Forge {forgery_count} late copies"
    </ExperimentButton>
    <ExperimentButton experiment={@fire.map(it => Experiment.burn(it))}>
      <Icon name={icons.flame}/>"Burn the turning years"
    </ExperimentButton>
    <Outcome/>
    <ol class="tried" tabindex="-1">
      for i, experiment in desk.tried key i {
        <li>
          <span>
            {describe(experiment)}
            if desk.skipped.has(i) { " (skipped: too many quotations)" }
          </span>
          <button
            class="ghost icon small"
            aria-label="Undo experiment {i + 1}"
            on.click={desk.take_back(i)}
          >
            <Icon name={icons.undo_2}/>
          </button>
        </li>
      }
    </ol>
  </section>
}

pub view ExperimentButton(experiment: Experiment?, children: view(), ...button) {
  <button
    class="small"
    disabled={not (experiment is some(it) and desk.can_try(it))}
    on.click={desk.try_out(experiment else return)}
    ...
  >
    children()
  </button>
}

view Outcome() {
  live is_tampered = not desk.tried.is_empty()

  <dl class="outcome" aria-live="polite">
    <dt>"This page says"</dt>
    <dd id="careful-date">
      <Change
        before={if @is_tampered { desk.untouched.turning } else { desk.findings.turning }}
        now={desk.findings.turning}
      />
    </dd>
    <dt>"A naive count says"</dt>
    <dd id="naive-date">
      <Change
        before={if @is_tampered { desk.untouched_naive.turning } else { desk.naive.turning }}
        now={desk.naive.turning}
      />
    </dd>
  </dl>
  <p id="outcome" class="muted" role="status">
    if not @is_tampered {
      "A naive count gives every quotation a vote, and trusts late copies."
    } else if desk.analysis.country.curve == desk.untouched.curve {
      "The curve hasn’t moved at all."
    } else {
      "The curve has changed."
    }
  </p>
}

view Change(before: Turning, now: Turning) {
  if before.year() != now.year() { <del>{date(before)}</del> " " }
  <strong>{date(now)}</strong>
}

fn date(turning: Turning) -> Text { turning.year().map(year => "{year}") else "no date" }

fn describe(experiment: Experiment) -> Text {
  match experiment {
    :duplicate(writer) => "Duplicated {writer}"
    :leave_out(writer) => "Left out {writer}"
    :forge(span, _) => "Forged texts of {span.text()}"
    :burn(span) => "Burned {span.text()}"
  }
}

// The first quarter of the years that have a curve, where a forgery would mislead the most.
fn early_part(stretches: [Span]) -> Span? {
  (first, last) = ((try stretches.first()).from, (try stretches.last()).to)
  Span.of(first, first + (last - first) / 4)
}

fn around(year: Int) -> Span {
  Span {
    from: max(year - fire_years, years.first_year),
    to: min(year + fire_years, years.last_year),
  }
}

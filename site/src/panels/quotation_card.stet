// The chosen quotation, in full.
import icons { Icon }
import ../desk
import ../rules/experiments { Experiment }
import ../sentence { Sentence }
import ../wording
import ./tampering { ExperimentButton }

pub view QuotationCard() {
  quotation = desk.listed.get(desk.chosen else return) else return
  is_neither = desk.study.mark(quotation) == :neither

  <article class="leaf quotation" id="quotation" aria-label="Chosen quotation" tabindex="-1">
    <button
      class="ghost icon small close"
      aria-label="Close the quotation"
      on.click={desk.choose(none)}
    >
      <Icon name={icons.x}/>
    </button>
    <blockquote><Sentence quotation={quotation}/></blockquote>
    if not quotation.translation.is_empty() { <p class="muted">{quotation.translation}</p> }
    <dl>
      // The sentence may be from an edition that spells it otherwise.
      if not desk.study.other_spellings().is_empty() {
        <dt>"Spelling"</dt><dd lang="is">{quotation.spelling}</dd>
      }
      <dt>"Writer"</dt><dd>{quotation.writer}</dd>
      if quotation.manuscript is some(shelfmark) { <dt>"Manuscript"</dt><dd>{shelfmark}</dd> }
      <dt>"Region"</dt><dd>{quotation.region else "Unplaced"}</dd>
      <dt>"Composed"</dt><dd>{wording.composing(quotation, is_in_full: true)}</dd>
      <dt>"Copied"</dt><dd>{wording.copying(quotation, is_in_full: true)}</dd>
      <dt>"Counts as"</dt>
      <dd>
        if is_neither {
          "Not counted. Its spelling is marked neither older nor newer."
        } else {
          {wording.counting(quotation, desk.quotations, desk.method)}
        }
      </dd>
    </dl>
    if not is_neither {
      <div class="row">
        <ExperimentButton experiment={Experiment.duplicate(quotation.writer)}>
          "Duplicate writer"
        </ExperimentButton>
        <ExperimentButton experiment={Experiment.leave_out(quotation.writer)}>
          "Leave writer out"
        </ExperimentButton>
      </div>
    }
  </article>
}

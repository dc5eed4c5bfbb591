// Where the scholar says which form each spelling is.
import ../studies/decisions { Decision }
import ../studies/spellings { Mark, Spelling, can_be_measured }

pub view SpellingMarks(spellings: [Spelling], on.decide: Decision) {
  <fieldset class="spelling-marks">
    <legend>"Which form is each spelling?"</legend>
    for i, spelling in spellings key spelling.word {
      <div role="radiogroup" aria-label={spelling.word}>
        <span class="spelling">
          <i lang="is">{spelling.word}</i> " "
          <small>
            {spelling.rows.with_noun("row", "rows")}
            if spelling.written is some(written) and spelling.mark != written {
              ", {written.name} in the sheet"
            }
          </small>
        </span>
        for mark in Mark.all {
          <label>
            <input
              type="radio"
              name="spelling-{i}"
              aria-label="{spelling.word} {mark.name}"
              checked={spelling.mark == mark}
              on.change={on.decide(Decision {
                word: spelling.word,
                mark,
                written: spelling.written,
              })}
            />
            {mark.name}
          </label>
        }
      </div>
    }
  </fieldset>
}

// Why a sound sheet can't be measured yet. Any other sheet has no spellings.
pub view MarksNeeded(spellings: [Spelling]) {
  unmarked = spellings.count(it => it.mark is none)

  <p id="marks-needed" role="status">
    if unmarked > 0 {
      "{unmarked.with_noun("spelling has", "spellings have")} still to be marked."
    } else if not spellings.is_empty() and not can_be_measured(spellings) {
      "Mark at least one spelling older, and one newer."
    }
  </p>
}

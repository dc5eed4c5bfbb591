// The dialog in which a scholar brings their own quotations.
import router
import uploads
import widgets/dialog
import ../shelf { Saved }
import ../studies/marking { marked }
import ../studies/names { name_key, spelling_key }
import ../studies/sheet { Sheet, read_sheet }
import ../studies/spellings { Decision, can_be_measured, decisions_in, most_spellings, side_name }
import ../wording
import ./spelling_marks { MarksNeeded, SpellingMarks }

const most_faults_listed = 20

const example = """
  form,writer,region,composed,copied,manuscript,text
  ek,Ari Jónsson,Norðurland,1320-1340,,,Þá reið ek til þings.
  ec,?,?,c. 1350,,AM 132 fol.,Þat veit ec eigi.
  eg,Helga Finnsdóttir,Suðurland,1502,1510-30,,Þar beið eg byrjar.
  """

type Reading = blank | faulty(List<Text>) | sound(Sheet)

// What's been typed outlasts the dialog, which a stray click can close.
var draft: Text? = none

// The sheet that was kept when the draft was begun. Another tab may have replaced it since.
var drafted_from = ""
var picked = List<Decision>()
var is_file_unreadable = false

live sheet_text = @draft else shelf.saved.sheet
live reading = reading_of(@sheet_text)

live decisions = @picked + shelf.decisions
live spellings = if @reading is :sound(sheet) { marked(sheet, @decisions) } else { [] }

task guard_unkept_work {
  run while @sheet_text != shelf.saved.sheet or shelf.is_unkept

  await router.ask_before_leaving("Leave without keeping your quotations?")
}

fn reading_of(text: Str) -> Reading {
  if text.is_blank() { return :blank }
  :sound(read_sheet(text) catch problem { return :faulty(problem.faults) })
}

// Changing one mark leaves the others as they were shown, even those that were only suggested.
fn decide(decision: Decision) { pick([decision] + decisions_in(@spellings) + @picked) }

// A sheet that's brought in whole arrives with its own marks, even those that were overruled.
fn stop_overruling() { pick(@decisions.map(it => Decision { ..it, written: none })) }

fn pick(decisions: [Decision]) {
  @picked = decisions.group_by(it => spelling_key(it.word)).map((_, alike) => alike[0])
}

fn hear_paste(text: Str) {
  if name_key(text.cut('\n').0).contains("counts as") { stop_overruling() }
}

fn rewrite(text: Text?) {
  if @draft is none { @drafted_from = shelf.saved.sheet }
  @draft = text
  @is_file_unreadable = false
}

action open_file(file: File) {
  restart if running

  text = await Files.read_text(file) else {
    @is_file_unreadable = true
    return
  }

  if @sheet_text.is_blank()
      or await confirm_replacing("Replace these quotations with the file’s?") {
    rewrite(text)
    stop_overruling()
  }
}

// `on.change` is sent once a study has been kept or forgotten.
pub view OwnStudyDialog(on.close, on.change) {
  fn keep(saved: Saved) {
    shelf.keep(saved)
    rewrite(none)
    @picked = []
    on.change()
  }

  fn measure() {
    if not can_be_measured(@spellings) { return }
    newer = side_name(@spellings, :newer) else panic("a spelling is marked newer")
    saved = Saved { sheet: @sheet_text, newer, marks: decisions_in(@spellings) }
    is_overtaken = @draft is not none and shelf.saved.sheet != @drafted_from
    if not is_overtaken
        or await confirm_replacing(
          "Another tab has changed your quotations. Replace them with these?"
        ) {
      keep(saved)
    }
  }

  <dialog.Dialog class="own-study" aria-labelledby="own-title" on.close={on.close()}>
    <form on.submit={await measure()}>
      <h2 id="own-title">"Your own quotations"</h2>
      <p>
        "Paste from a spreadsheet, or open a CSV file, with the columns "
        <b>"form, writer, region"</b>
        " and "
        <b>"composed"</b> ". "
        "You can add "
        <b>"copied, text, translation, manuscript"</b>
        " and "
        <b>"counts as"</b>
        ". Nothing leaves this browser."
      </p>
      <Rules/>
      <uploads.DropZone on.files={for file in value { open_file(file) }}>
        <textarea
          aria-label="Quotations as CSV"
          placeholder={example}
          spellcheck="false"
          wrap="off"
          value={@sheet_text}
          on.input={rewrite(value)}
          on.paste={hear_paste(event.text)}
        ></textarea>
        <uploads.FileButton
          accept=".csv,.tsv,.txt"
          multiple={false}
          on.files={for file in value { open_file(file) }}
        >
          "Open a file"
        </uploads.FileButton>
      </uploads.DropZone>
      <Verdict/>
      if @reading is :sound(_) {
        <SpellingMarks spellings={@spellings} on.decide={decide(value)}/>
      }
      <footer>
        <MarksNeeded spellings={@spellings}/>
        if not shelf.saved.sheet.is_empty() {
          <button
            type="button"
            class="ghost danger"
            on.click={if await confirm_forgetting() { keep(Saved {}) }}
          >
            "Forget them"
          </button>
        }
        <button type="button" on.click={on.close()}>"Close"</button>
        <button class="primary" disabled={not can_be_measured(@spellings)}>"Measure them"</button>
      </footer>
    </form>
  </dialog.Dialog>
}

fn confirm_forgetting() -> Bool {
  await dialog.confirm(
    "Remove your quotations from this browser?",
    accept: "Remove",
    is_destructive: true,
  )
}

fn confirm_replacing(question: Str) -> Bool {
  await dialog.confirm(question, accept: "Replace", is_destructive: true)
}

view Rules() {
  <ul class="sheet-rules">
    <li>
      "A date is like 1350, c. 1350 (1340–1360), 1325-1375, 1325-75, 14th century or 14. öld. "
      "Leave " <b>"copied"</b> " blank for an original."
    </li>
    <li>
      "A writer that’s blank, “?”, “unknown”, “anon”, “anon.” or “anonymous” is unnamed. "
      "One manuscript’s unnamed rows are one writer, and so are all those whose manuscript is blank, “?” or “unknown”. "
      "An anonymous scribe of two manuscripts has two votes."
    </li>
    <li>"A region that’s blank, “?” or “unknown” is unplaced, and counts only for the country."</li>
    <li>
      "Mark each of up to {most_spellings} spellings older, newer or neither, below or under "
      <b>"counts as"</b>
      ". Rows marked neither, such as abbreviations, aren’t counted."
    </li>
  </ul>
}

view Verdict() {
  <div id="verdict" role="status">
    if @is_file_unreadable {
      <p class="danger">"That file isn’t UTF-8 text. In Excel, save it as “CSV UTF-8”."</p>
    }
    match @reading {
      :blank => {}
      :faulty(faults) => <Faults faults={faults}/>
      :sound(sheet) => <Contents sheet={sheet}/>
    }
  </div>
}

view Faults(faults: [Text]) {
  listed = faults[..min(faults.size, most_faults_listed)]
  more = faults.size - listed.size

  for i, fault in listed key i { <p class="danger">{fault}</p> }
  if more > 0 {
    <p>
      "There {if more == 1 { "is" } else { "are" }} {more.with_noun("more faulty line", "more faulty lines")}."
    </p>
  }
}

view Contents(sheet: Sheet) {
  unnamed = sheet.rows.count(it => it.is_unnamed)
  unplaced = sheet.rows.count(it => it.region is none)

  <p>"Found {wording.extent(sheet.rows)}."</p>
  <p>
    "{unnamed.with_noun("row is", "rows are")} unnamed, and "
    "{unplaced.with_noun("is", "are")} unplaced."
  </p>
  if not sheet.ignored.is_empty() {
    <p>
      if sheet.ignored.size == 1 {
        "This column is ignored: "
      } else {
        "These columns are ignored: "
      }
      "{wording.listed(sheet.ignored)}."
    </p>
  }
  if sheet.rows.all(it => it.is_original()) {
    <p>
      "Every one counts as an original. If some are copies, their dates need a column headed "
      <b>"copied"</b> "."
    </p>
  }
}

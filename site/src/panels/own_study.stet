// The dialog in which a scholar brings their own quotations.
import uploads
import widgets/dialog
import ../draft
import ../shelf { Saved }
import ../studies/sheet { Sheet }
import ../studies/spellings { can_be_measured, most_spellings }
import ../wording
import ./spelling_marks { MarksNeeded, SpellingMarks }

const most_faults_listed = 20

const example = """
  form,writer,region,composed,copied,manuscript,text
  ek,Ari Jónsson,Norðurland,1320-1340,,,Þá reið ek til þings.
  ec,?,?,c. 1350,,AM 132 fol.,Þat veit ec eigi.
  eg,Helga Finnsdóttir,Suðurland,1502,1510-30,,Þar beið eg byrjar.
  """

var is_file_unreadable = false

fn hear_typing(text: Text) {
  draft.rewrite(text)
  @is_file_unreadable = false
}

action open_file(file: File) {
  restart if running

  text = await Files.read_text(file) else {
    @is_file_unreadable = true
    return
  }

  if draft.text.is_blank() or await confirm_replacing("Replace these quotations with the file’s?") {
    draft.replace_whole(text)
    @is_file_unreadable = false
  }
}

// `on.change` is sent once a study has been kept or forgotten.
pub view OwnStudyDialog(on.close, on.change) {
  fn keep(saved: Saved) {
    shelf.keep(saved)
    draft.discard()
    @is_file_unreadable = false
    on.change()
  }

  fn measure() {
    saved = draft.to_keep() else return
    if not draft.is_overtaken
        or await confirm_replacing(
          "Another tab has changed your quotations. Replace them with these?"
        ) {
      keep(saved)
    }
  }

  <dialog.Dialog class="own-study" aria-labelledby="own-title" on.close={on.close()}>
    <form on.submit={await measure()}>
      <h2 id="own-title">"Your own quotations"</h2>
      <p>
        "Paste from a spreadsheet, or open a CSV file, with the columns "
        <b>"form, writer, region"</b>
        " and "
        <b>"composed"</b> ". "
        "You can add "
        <b>"copied, text, translation, manuscript"</b>
        " and "
        <b>"counts as"</b>
        ". Nothing leaves this browser."
      </p>
      <Rules/>
      <uploads.DropZone on.files={for file in value { open_file(file) }}>
        <textarea
          aria-label="Quotations as CSV"
          placeholder={example}
          spellcheck="false"
          wrap="off"
          value={draft.text}
          on.input={hear_typing(value)}
          on.paste={draft.hear_paste(event.text)}
        ></textarea>
        <uploads.FileButton
          accept=".csv,.tsv,.txt"
          multiple={false}
          on.files={for file in value { open_file(file) }}
        >
          "Open a file"
        </uploads.FileButton>
      </uploads.DropZone>
      <Verdict/>
      if draft.reading is :sound(_) {
        <SpellingMarks spellings={draft.spellings} on.decide={draft.decide(value)}/>
      }
      <footer>
        <MarksNeeded spellings={draft.spellings}/>
        if not shelf.saved.sheet.is_empty() {
          <button
            type="button"
            class="ghost danger"
            on.click={if await confirm_forgetting() { keep(Saved {}) }}
          >
            "Forget them"
          </button>
        }
        <button type="button" on.click={on.close()}>"Close"</button>
        <button class="primary" disabled={not can_be_measured(draft.spellings)}>
          "Measure them"
        </button>
      </footer>
    </form>
  </dialog.Dialog>
}

fn confirm_forgetting() -> Bool {
  await dialog.confirm(
    "Remove your quotations from this browser?",
    accept: "Remove",
    is_destructive: true,
  )
}

fn confirm_replacing(question: Str) -> Bool {
  await dialog.confirm(question, accept: "Replace", is_destructive: true)
}

view Rules() {
  <ul class="sheet-rules">
    <li>
      "A date is like 1350, c. 1350 (1340–1360), 1325-1375, 1325-75, 14th century or 14. öld. "
      "Leave " <b>"copied"</b> " blank for an original."
    </li>
    <li>
      "A writer that’s blank, “?”, “unknown”, “anon”, “anon.” or “anonymous” is unnamed. "
      "One manuscript’s unnamed rows are one writer, and so are all those whose manuscript is blank, “?” or “unknown”. "
      "An anonymous scribe of two manuscripts has two votes."
    </li>
    <li>"A region that’s blank, “?” or “unknown” is unplaced, and counts only for the country."</li>
    <li>
      "Mark each of up to {most_spellings} spellings older, newer or neither, below or under "
      <b>"counts as"</b>
      ". Rows marked neither, such as abbreviations, aren’t counted."
    </li>
  </ul>
}

view Verdict() {
  <div id="verdict" role="status">
    if @is_file_unreadable {
      <p class="danger">"That file isn’t UTF-8 text. In Excel, save it as “CSV UTF-8”."</p>
    }
    match draft.reading {
      :blank => {}
      :faulty(faults) => <Faults faults={faults}/>
      :sound(sheet) => <Contents sheet={sheet}/>
    }
  </div>
}

view Faults(faults: [Text]) {
  listed = faults[..min(faults.size, most_faults_listed)]
  more = faults.size - listed.size

  for i, fault in listed key i { <p class="danger">{fault}</p> }
  if more > 0 {
    <p>
      "There {if more == 1 { "is" } else { "are" }} {more.with_noun("more faulty line", "more faulty lines")}."
    </p>
  }
}

view Contents(sheet: Sheet) {
  unnamed = sheet.rows.count(it => it.is_unnamed)
  unplaced = sheet.rows.count(it => it.region is none)

  <p>"Found {wording.extent(sheet.rows)}."</p>
  <p>
    "{unnamed.with_noun("row is", "rows are")} unnamed, and "
    "{unplaced.with_noun("is", "are")} unplaced."
  </p>
  if not sheet.ignored.is_empty() {
    <p>
      if sheet.ignored.size == 1 {
        "This column is ignored: "
      } else {
        "These columns are ignored: "
      }
      "{wording.listed(sheet.ignored)}."
    </p>
  }
  if sheet.rows.all(it => it.is_original()) {
    <p>
      "Every one counts as an original. If some are copies, their dates need a column headed "
      <b>"copied"</b> "."
    </p>
  }
}

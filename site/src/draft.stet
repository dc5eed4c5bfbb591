// The sheet and the marks in the dialog, until the scholar measures them. They outlast the dialog,
// which a stray click can close.
import router
import ./shelf { Saved }
import ./studies/decisions {
  Decision, after_deciding, decisions_in, is_marked_sheet, overruling_nothing,
}
import ./studies/marking { marked }
import ./studies/sheet { Sheet, read_sheet }
import ./studies/spellings { can_be_measured, side_name }

pub type Reading = blank | faulty(List<Text>) | sound(Sheet)

// `kept_then` is the sheet that the browser had when the scholar began to change it.
data Rewrite { text: Text, kept_then: Text }

var rewritten: Rewrite? = none

// The marks that have been given since a study was last kept. They come before that study's.
var picked = List<Decision>()

pub live text = @rewritten?.text else shelf.saved.sheet
pub live reading = reading_of(@text)

live all_decisions = @picked + shelf.decisions
pub live spellings = if @reading is :sound(sheet) { marked(sheet, @all_decisions) } else { [] }

// Whether another tab has replaced the sheet that this one is a change to.
pub live is_overtaken = @rewritten is some(it) and it.kept_then != shelf.saved.sheet

task guard_unkept_work {
  run while @text != shelf.saved.sheet or shelf.is_unkept

  await router.ask_before_leaving("Leave without keeping your quotations?")
}

fn reading_of(typed: Str) -> Reading {
  if typed.is_blank() { return :blank }
  :sound(read_sheet(typed) catch problem { return :faulty(problem.faults) })
}

pub fn rewrite(typed: Text) {
  @rewritten = Rewrite { text: typed, kept_then: @rewritten?.kept_then else shelf.saved.sheet }
}

pub fn replace_whole(sheet: Text) {
  rewrite(sheet)
  @picked = overruling_nothing(@all_decisions)
}

// The pasted text itself arrives afterward, by `rewrite`.
pub fn hear_paste(pasted: Str) {
  if is_marked_sheet(pasted) { @picked = overruling_nothing(@all_decisions) }
}

pub fn decide(decision: Decision) { @picked = after_deciding(decision, @spellings, @picked) }

// This is none until the draft can be measured.
pub fn to_keep() -> Saved? {
  if not can_be_measured(@spellings) { return none }
  newer = side_name(@spellings, :newer) else panic("a spelling is marked newer")
  Saved { sheet: @text, newer, marks: decisions_in(@spellings) }
}

// Goes back to showing the study that's kept.
pub fn discard() {
  @rewritten = none
  @picked = []
}

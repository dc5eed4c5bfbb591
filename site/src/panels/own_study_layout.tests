// That the dialog's buttons, and the reason that one is greyed, stay in view.
import test_tabs { BoundingBox, BrowserTab, css, open_tab, wait }
import ./pasting { bring, copied_late, paste_sheet, plain_sheet }

with test_tabs

const five_spellings = "\nek,A,N,1300\nec,B,N,1300\neg,C,N,1400\nég,D,N,1400\ne.,E,N,1400"

test "the buttons are in view without scrolling, under five spellings or 25 faulty lines" {
  set_time_limit(120s)
  (width, height) = each((1360, 900), (390, 800))
  tab = open_tab("/")
  tab.resize(width, height)
  tab.set_frame_rate(5)

  // A study that's been kept adds a third button.
  if each(false, true) { bring(tab, plain_sheet()) }
  tab.click("Use your own")
  for rows in [five_spellings, "\nek,Ari,N,".repeat(25)] {
    paste_sheet(tab, "form,writer,region,composed{rows}")
    wait(1s)
    frame = tab.bounding_box(css(".own-study"))
    expect tab.bounding_box(css(".own-study form")).height > frame.height
    expect is_within(frame, BoundingBox { x: 0.0, y: 0.0, width: F64(width), height: F64(height) })
    expect is_within(tab.bounding_box("Close"), frame)
    expect is_within(tab.bounding_box("Measure them"), frame)
  }
}

// It has to be on the bar that has the buttons, since that covers whatever scrolls under it.
fn shows_beside_the_buttons(tab: BrowserTab, reason: Str) -> Bool {
  wait(1s)
  (box, bar) = (tab.bounding_box(css("#marks-needed")), tab.bounding_box(css(".own-study footer")))
  tab.texts(css("#marks-needed")) == [reason]
    and is_within(box, bar)
    and is_within(box, tab.bounding_box(css(".own-study")))
    and not box.overlaps(tab.bounding_box("Measure them"))
}

test "the reason that two unmarked spellings can't be measured is in view without scrolling" {
  set_time_limit(120s)
  (width, height) = each((1366, 700), (390, 800))
  tab = open_tab("/")
  tab.resize(width, height)
  tab.set_frame_rate(5)
  tab.click("Use your own")
  paste_sheet(tab, copied_late(year => year < 1400))
  expect tab.is_disabled("Measure them")
  expect shows_beside_the_buttons(tab, "2 spellings have still to be marked.")
}

test "why a sheet can't be measured stays in view, with up to 40 spellings and at any scroll" {
  set_time_limit(120s)
  (width, height) = each((1366, 700), (360, 640))
  tab = open_tab("/")
  tab.resize(width, height)
  tab.set_frame_rate(5)
  bring(tab, "form,writer,region,composed\nek,Ari,N,1300\neg,Jón,N,1400")
  tab.click("Use your own")
  for (count, mark, reason) in [
    (3, "", "3 spellings have still to be marked."),
    (40, "", "40 spellings have still to be marked."),
    (40, "older", "Mark at least one spelling older, and one newer."),
  ] {
    rows = List.filled_by(count, i => "\nf{i + 1},Ari,N,1400,{mark}").join("")
    paste_sheet(tab, "form,writer,region,composed,counts as{rows}")
    for pixels in [-5_000.0, 300.0, 5_000.0] {
      tab.scroll_by(css(".own-study"), 0.0, pixels)
      expect shows_beside_the_buttons(tab, reason)
    }
  }
}

test "the buttons don't cover a mark that gets the focus, or the end of what scrolls" {
  tab = open_tab("/")
  tab.resize(390, 800)
  tab.set_frame_rate(5)
  tab.click("Use your own")
  paste_sheet(tab, "form,writer,region,composed{five_spellings}")
  tab.focus("ek older")
  for word in ["ec", "eg", "ég", "e."] {
    tab.press("tab")
    expect tab.is_focused("{word} older")
    expect not tab.bounding_box("{word} older").overlaps(tab.bounding_box(css(".own-study footer")))
  }

  tab.scroll_by(css(".own-study"), 0.0, 2000.0)
  wait(1s)
  last = tab.bounding_box(css(".spelling-marks"))
  expect last.y + last.height <= tab.bounding_box(css(".own-study footer")).y
}

fn is_within(inner: BoundingBox, outer: BoundingBox) -> Bool {
  outer.x <= inner.x
    and outer.y <= inner.y
    and inner.x + inner.width <= outer.x + outer.width
    and inner.y + inner.height <= outer.y + outer.height
}

import test_tabs { BoundingBox, BrowserTab, css, open_tab, wait }
import ../rules/helpers { copied_in, turning_in }
import ../rules/quotation { Quotation }
import ../studies/samples { Sample }
import ../studies/sheet { write_study }
import ../studies/study { Study }
import ./pasting {
  as_sheet, as_sheet_with, bring, copied_late, findings, paste_sheet, plain_findings, plain_rows,
  plain_sheet, respelled, tab_with,
}

with test_tabs

test "pasted quotations are measured, and are still there after a reload" {
  tab = tab_with(as_sheet(turning_in(1400, years: "1350-1449").reversed()))

  // With the taper, k years' weights add up to k(k + 1)/2 out of 900. That first reaches a fifth 11
  // years before 1400, where k is 19, and the curve is symmetrical.
  expect tab.texts(css(".headline")) == ["eg overtook ek around 1400."]
  expect tab.texts(css("#duration dd")) == ["22 years", "From 20% (1389) to 80% (1411)."]
  expect tab.texts(css("#lead dd"))
    == ["No clear leader", "Fewer than two regions have enough evidence."]
  expect tab.texts(css("#survival dd"))
    == ["It survives", "No finding rests on any one of 100 writers."]
  expect tab.count(css(".spread-map, .about strong")) == 0
  tab.reload()
  expect tab.count(css(".spread-map")) == 1
  tab.click("Yours")
  expect tab.texts(css(".headline")) == ["eg overtook ek around 1400."]
}

test "the chart draws the share and the band that were worked out by hand" {
  tab = tab_with(as_sheet(turning_in(1400, years: "1350-1449")))

  // In 1400, halfway across, the share is 465/900 from 30 votes, and Wilson gives 34.64% to 68.32%.
  for chart in ["#plot", ".region"] {
    share = tab.attribute(css("{chart} .share"), "d") else ""
    expect share.starts_with("M1.50,100.00 ") and share.ends_with(" 98.50,0.00")
    expect share.contains(" 50.50,48.33 ")
    band = tab.attribute(css("{chart} .band"), "d") else ""
    expect band.contains(" 50.50,31.68 ") and band.contains(" 50.50,65.36 ")
  }
}

test "a sheet with exactly two votes in every 25 years gets its curve and its date" {
  rows = List.filled_by(24, i => {
    from = 1225 + 75 * (i / 6)
    "{if from < 1375 { "ek" } else { "eg" }},Writer {i},Strandir,{from}-{from + 74}"
  })

  tab = tab_with("form,writer,region,composed\n{rows.join("\n")}")
  expect tab.texts(css(".headline")) == ["eg overtook ek around 1375."]
  expect tab.count(css("#plot .gap")) == 0

  // Without any of the twelve writers next to 1375, a gap opens there.
  expect tab.texts(css("#survival dd"))
    == ["It’s fragile", "Leaving out any of 12 writers changes the turning point and the duration."]
}

test "a change that one writer's absence takes away doesn't survive, even with no date" {
  // The newer form has 4 writers in 10 in 1400, and 5 in 10 in 1500.
  rows = List.filled_by(20, i => {
    "{if 6 <= i < 15 { "eg" } else { "ek" }},Writer {i},Strandir,{if i < 10 { 1400 } else { 1500 }}"
  })

  tab = tab_with("form,writer,region,composed\n{rows.join("\n")}")
  expect tab.texts(css(".headline")) == ["eg overtook ek, but the evidence can’t say when."]
  expect tab.texts(css("#survival dd"))
    == ["It’s fragile", "Leaving out any of 5 writers changes the turning point."]
  expect tab.texts(css("#spread-turning li span:not(.bar)"))
    == ["in the gap of 1401–1499", "15 writers", "not by 1500", "5 writers"]
  expect tab.texts(css(".spreads .upset span:first-child")) == ["not by 1500"]
  tab.click("Leave out Writer 10")
  expect tab.texts(css(".headline")) == ["This evidence doesn’t show eg overtaking ek."]
}

test "the scholar can say that the other form is the newer" {
  tab = open_tab("/")
  tab.click("Use your own")
  paste_sheet(tab, as_sheet(plain_rows().reversed()))
  expect tab.texts(css("#verdict p"))[..1]
    == ["Found 200 quotations by 200 writers, with 0 late copies."]
  expect tab.is_checked("eg newer") and tab.is_checked("ek older")
  tab.click("ek newer")
  expect tab.is_disabled("Measure them")
  expect tab.is_visible("Mark at least one spelling older, and one newer.")
  tab.click("eg older")
  tab.click("Measure them")
  expect tab.texts(css(".headline")) == ["This evidence doesn’t show ek overtaking eg."]
}

test "the scholar's choice of the newer form outlasts a row that spells it with a capital" {
  tab = open_tab("/")
  tab.click("Use your own")
  paste_sheet(tab, plain_sheet())
  tab.click("ek newer")
  tab.click("eg older")
  tab.click("Measure them")
  bring(tab, respelled(year => if year == 1300 { "Ek" } else { none }))
  expect tab.texts(css(".headline")) == ["This evidence doesn’t show Ek overtaking eg."]
}

test "a sheet in which no date of copying was found says so, since its heading may be wrong" {
  tab = open_tab("/")
  tab.click("Use your own")
  rows = "\nek,Ari,N,1400,\neg,Jón,N,1200,1700"
  paste_sheet(tab, "form,writer,region,composed,{each("copy", "Copied in", "")}{rows}")
  expect tab.has_text(css("#verdict"), "Every one counts as an original")
  paste_sheet(tab, "form,writer,region,composed,copied{rows}")
  expect tab.texts(css("#verdict p")) == [
    "Found 2 quotations by 2 writers, with 1 late copy.",
    "0 rows are unnamed, and 0 are unplaced.",
  ]
}

test "a faulty sheet is explained, and isn't lost when the dialog is closed" {
  tab = open_tab("/")
  tab.click("Use your own")
  expect tab.is_disabled("Measure them") and tab.texts(css("#marks-needed")).join("") == ""
  faulty = "form,writer,region,composed\n,Ari,N,1400"
  tab.type("Quotations as CSV", faulty)
  expect tab.texts(css("#verdict")) == ["On line 2, “form” is blank."]
    and tab.is_disabled("Measure them")
  tab.press("escape")
  tab.click("Use your own")
  expect tab.value("Quotations as CSV") == faulty
}

test "every faulty line is listed at once, with its reason" {
  dates = ["1350", "1390-10", "1351", "before 1350", "1300s", "1352", "c. 795", "8th century"]
  rows = List.filled_by(dates.size, i => "\n{["ek", "eg"][i % 2]},Ari,N,{dates[i]}")
  tab = open_tab("/")
  tab.click("Use your own")
  paste_sheet(tab, "form,writer,region,composed{rows.join("")}")
  expect tab.texts(css("#verdict p")) == [3, 5, 6, 8, 9].map(line => {
    "On line {line}, “{dates[line - 2]}” isn’t a date from 800 to 2100, such as 1350, c. 1350, 1325-75 or 14th century."
  })

  expect tab.is_disabled("Measure them")
}

test "only the first 20 faulty lines are listed, and the rest are counted" {
  (count, rest) =
    each((20, ""), (21, "There is 1 more faulty line."), (25, "There are 5 more faulty lines."))
  tab = open_tab("/")
  tab.click("Use your own")
  paste_sheet(tab, "form,writer,region,composed" + "\nek,Ari,N,".repeat(count))
  said = tab.texts(css("#verdict p"))
  expect said[..20] == List.filled_by(20, i => "On line {i + 2}, “composed” is blank.")
  expect said[20..].join("") == rest
}

const five_spellings = "\nek,A,N,1300\nec,B,N,1300\neg,C,N,1400\nég,D,N,1400\ne.,E,N,1400"

test "the buttons are in view without scrolling, under five spellings or 25 faulty lines" {
  set_time_limit(120s)
  (width, height) = each((1360, 900), (390, 800))
  tab = open_tab("/")
  tab.resize(width, height)
  tab.set_frame_rate(5)

  // A study that's been kept adds a third button.
  if each(false, true) { bring(tab, plain_sheet()) }
  tab.click("Use your own")
  for rows in [five_spellings, "\nek,Ari,N,".repeat(25)] {
    paste_sheet(tab, "form,writer,region,composed{rows}")
    wait(1s)
    frame = tab.bounding_box(css(".own-study"))
    expect tab.bounding_box(css(".own-study form")).height > frame.height
    expect is_within(frame, BoundingBox { x: 0.0, y: 0.0, width: F64(width), height: F64(height) })
    expect is_within(tab.bounding_box("Close"), frame)
    expect is_within(tab.bounding_box("Measure them"), frame)
  }
}

// It has to be on the bar that has the buttons, since that covers whatever scrolls under it.
fn shows_beside_the_buttons(tab: BrowserTab, reason: Str) -> Bool {
  wait(1s)
  (box, bar) = (tab.bounding_box(css("#marks-needed")), tab.bounding_box(css(".own-study footer")))
  tab.texts(css("#marks-needed")) == [reason]
    and is_within(box, bar)
    and is_within(box, tab.bounding_box(css(".own-study")))
    and not box.overlaps(tab.bounding_box("Measure them"))
}

test "the reason that two unmarked spellings can't be measured is in view without scrolling" {
  set_time_limit(120s)
  (width, height) = each((1366, 700), (390, 800))
  tab = open_tab("/")
  tab.resize(width, height)
  tab.set_frame_rate(5)
  tab.click("Use your own")
  paste_sheet(tab, copied_late(year => year < 1400))
  expect tab.is_disabled("Measure them")
  expect shows_beside_the_buttons(tab, "2 spellings have still to be marked.")
}

test "so is either reason, under any number of spellings, wherever the dialog is scrolled to" {
  set_time_limit(120s)
  (width, height) = each((1366, 700), (360, 640))
  tab = open_tab("/")
  tab.resize(width, height)
  tab.set_frame_rate(5)
  bring(tab, "form,writer,region,composed\nek,Ari,N,1300\neg,Jón,N,1400")
  tab.click("Use your own")
  for (count, mark, reason) in [
    (3, "", "3 spellings have still to be marked."),
    (40, "", "40 spellings have still to be marked."),
    (40, "older", "Mark at least one spelling older, and one newer."),
  ] {
    rows = List.filled_by(count, i => "\nf{i + 1},Ari,N,1400,{mark}").join("")
    paste_sheet(tab, "form,writer,region,composed,counts as{rows}")
    for pixels in [-5_000.0, 300.0, 5_000.0] {
      tab.scroll_by(css(".own-study"), 0.0, pixels)
      expect shows_beside_the_buttons(tab, reason)
    }
  }
}

test "the buttons don't cover a mark that gets the focus, or the end of what scrolls" {
  tab = open_tab("/")
  tab.resize(390, 800)
  tab.set_frame_rate(5)
  tab.click("Use your own")
  paste_sheet(tab, "form,writer,region,composed{five_spellings}")
  tab.focus("ek older")
  for word in ["ec", "eg", "ég", "e."] {
    tab.press("tab")
    expect tab.is_focused("{word} older")
    expect not tab.bounding_box("{word} older").overlaps(tab.bounding_box(css(".own-study footer")))
  }

  tab.scroll_by(css(".own-study"), 0.0, 2000.0)
  wait(1s)
  last = tab.bounding_box(css(".spelling-marks"))
  expect last.y + last.height <= tab.bounding_box(css(".own-study footer")).y
}

fn is_within(inner: BoundingBox, outer: BoundingBox) -> Bool {
  outer.x <= inner.x
    and outer.y <= inner.y
    and inner.x + inner.width <= outer.x + outer.width
    and inner.y + inner.height <= outer.y + outer.height
}

test "a sound sheet's unnamed and unplaced rows are counted" {
  tab = open_tab("/")
  tab.click("Use your own")
  paste_sheet(
    tab,
    "form,writer,region,composed\nek,,N,1300\nek,anon,?,1300\neg,?,N,1400\neg,Ari,N,1400",
  )
  expect tab.texts(css("#verdict p"))[..2] == [
    "Found 4 quotations by 2 writers, with 0 late copies.",
    "3 rows are unnamed, and 1 is unplaced.",
  ]
}

test "columns that are ignored are named, and change nothing" {
  tab = open_tab("/")
  tab.click("Use your own")
  paste_sheet(tab, as_sheet_with(plain_rows(), "notes,date copied", _ => "a note,1700"))
  expect tab.is_visible("These columns are ignored: “notes” and “date copied”.")
  tab.click("Measure them")
  expect findings(tab) == plain_findings
}

test "a reload asks first, while there are quotations that the browser hasn't kept" {
  tab = open_tab("/")
  is_storage_full = each(false, true)
  tab.set_storage_full(is_storage_full)
  tab.click("Use your own")
  paste_sheet(tab, plain_sheet())
  tab.click(if is_storage_full { "Measure them" } else { "Close" })
  tab.reload()
  expect tab.browser_messages() == ["Leave site?"]

  tab.set_storage_full(false)
  bring(tab, plain_sheet())
  tab.reload()
  expect tab.browser_messages() == ["Leave site?"]
}

test "a file asks before it replaces quotations that were typed, or kept" {
  tab = open_tab("/")
  tab.add_file("other.csv", "text/csv", as_sheet(turning_in(1410)).bytes)
  if each(false, true) { bring(tab, plain_sheet()) }
  tab.click("Use your own")
  paste_sheet(tab, plain_sheet())
  tab.drop_files(css(".drop-zone"), ["other.csv"])
  tab.click("Cancel")
  expect tab.value("Quotations as CSV") == plain_sheet()
  tab.drop_files(css(".drop-zone"), ["other.csv"])
  tab.click("Replace")
  expect tab.value("Quotations as CSV") == as_sheet(turning_in(1410))
}

test "a sheet asks before it replaces one that another tab kept while it was being typed" {
  (first, second) = (open_tab("/"), open_tab("/"))
  first.click("Use your own")
  paste_sheet(first, plain_sheet())
  bring(second, as_sheet(turning_in(1410)))
  wait(1s)
  first.click("Measure them")
  wait(1s)
  expect second.texts(css(".headline")) == ["eg overtook ek around 1410."]
  first.click("Cancel")
  expect first.value("Quotations as CSV") == plain_sheet()
  first.click("Measure them")
  first.click("Replace")
  wait(1s)
  expect second.texts(css(".headline")) == ["eg overtook ek around 1400."]
}

test "undoing a fire doesn't let later duplicates take the page past its limit" {
  busy = "\nek,Jón,North,1350".repeat(2) + "\neg,Jón,North,1410".repeat(1_998)
  tab = tab_with(as_sheet(turning_in(1400, years: "1350-1449")) + busy)
  tab.click("Burn the turning years")
  for _ in 0..3 { tab.click("Duplicate the busiest writer") }
  tab.click("Undo experiment 1")
  expect tab.has_text(css("#in-view"), " of 8,100 ")
  expect tab.texts(css(".tried li"))
    == ["Duplicated Jón", "Duplicated Jón", "Duplicated Jón (skipped: too many quotations)"]
}

test "too few quotations get no curve, and no findings" {
  tab = open_tab("/")
  tab.click("Use your own")
  paste_sheet(tab, "form,writer,region,composed,copied\nek,Ari,N,1400,1700\neg,Ari,N,1500,1700")
  tab.click("eg newer")
  tab.click("Measure them")
  expect tab.texts(css(".findings .figure"))
    == ["Not dated", "Unknown", "No clear leader", "Untested"]
  expect tab.attribute(css("#plot .share"), "d") == ""
}

test "a downloaded study has no experiments in it, and gives the same findings when it's opened" {
  tab = open_tab("/")
  tab.click("vér → við")
  before = tab.texts(css(".findings dd"))
  tab.click("Burn the turning years")
  tab.click("Download CSV")
  file = tab.downloads()[0]
  expect file.name == "vér-við.csv"
  tab.add_file("mine.csv", "text/csv", file.body)
  tab.click("Use your own")
  tab.drop_files(css(".drop-zone"), ["mine.csv"])
  tab.click("Measure them")
  expect tab.texts(css(".findings dd")) == before
}

test "a sheet that's reordered, and has duplicates and late copies all through it, reads the same" {
  tab = open_tab("/")
  tab.click("vér → við")
  before = tab.texts(css(".findings dd, .region p, .spreads li"))
  study = Sample.we.study()
  padded = study.rows.reversed().flat_map(it => {
    forged = Quotation { ..copied_in(it, "2050"), form: :newer, spelling: study.newer }
    List.filled(if it.writer == "Ari Hákonarson" { 7 } else { 1 }, it) + [forged]
  })

  bring(tab, write_study(Study { ..study, rows: padded }))
  expect tab.count(css(".about strong")) == 0
  expect tab.texts(css(".findings dd, .region p, .spreads li")) == before
}

test "a file that isn't UTF-8 is refused" {
  tab = open_tab("/")
  tab.add_file("old.csv", "text/csv", [0x6d, 0x61, 0xf0, 0x72])
  tab.click("Use your own")
  tab.drop_files(css(".drop-zone"), ["old.csv"])
  expect tab.has_text(css("#verdict"), "isn’t UTF-8")
}

test "another tab's changes are followed, and clear the experiments" {
  first = tab_with(plain_sheet())
  first.click("Burn the turning years")
  second = tab_with(as_sheet(turning_in(1410)))
  wait(1s)
  expect first.texts(css(".headline")) == ["eg overtook ek around 1410."]

  second.click("Use your own")
  second.click("Forget them")
  second.click("Remove")
  wait(1s)
  for tab in [first, second] {
    expect tab.texts(css(".headline")) == ["maður overtook maðr around 1379."]
      and not tab.is_visible("Yours")
  }
}

test "quotations that the browser has no room to keep are still measured" {
  tab = open_tab("/")
  tab.set_storage_full(true)
  bring(tab, plain_sheet())
  expect tab.texts(css(".headline")) == ["eg overtook ek around 1400."]
}

test "a quotation that's open, and forgeries, give way to another tab's study of other words" {
  set_time_limit(120s)
  first = open_tab("/")
  first.set_frame_rate(5)
  bring(first, plain_sheet())
  first.click("Forge 200 late copies")
  first.click(css("#quotations tbody tr:first-child button"))
  wait(2s)
  first.type(css("[aria-label='The quotations'] input[type=search]"), "Forger 1")
  wait(1s)
  expect first.texts(css("#quotations tbody tr:first-child td"))[..3] == ["eg", "eg", "Forger 1"]

  bring(open_tab("/"), respelled(year => if year < 1400 { "vér" } else { "við" }))
  wait(1s)
  expect first.texts(css(".headline")) == ["við overtook vér around 1400."]
  expect first.texts(css("#quotations td:nth-child(1)"))[0] == "vér"
  expect first.count(css("#quotation, .tried li")) == 0
}

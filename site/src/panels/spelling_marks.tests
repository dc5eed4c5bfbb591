import test_tabs { BrowserTab, css, open_tab, wait }
import ./pasting {
  bring, copied_late, findings, long_s_sheet, paste_sheet, plain_findings, plain_sheet, respelled,
  tab_with,
}

with test_tabs

fn four_spellings() -> Text {
  respelled(year => if year % 4 != 0 { none } else if year < 1400 { "ec" } else { "ég" })
}

fn headline(tab: BrowserTab) -> List<Text> { tab.texts(css(".headline, .other-spellings li")) }

test "four spellings are measured once they're all marked, and their marks are kept" {
  set_time_limit(120s)
  tab = open_tab("/")
  tab.click("Use your own")
  paste_sheet(tab, four_spellings())
  expect tab.texts(css(".spelling")) == ["ek 75 rows", "eg 75 rows", "ec 25 rows", "ég 25 rows"]
  expect tab.is_visible("4 spellings have still to be marked.")
  for mark in ["ek older", "eg newer", "ec older", "ég newer"] {
    expect tab.is_disabled("Measure them")
    tab.click(mark)
  }

  tab.click("Measure them")
  for _ in 0..2 {
    expect headline(tab)
      == ["eg overtook ek around 1400.", "Counted with ek: ec", "Counted with eg: ég"]
    expect findings(tab) == plain_findings
    tab.reload()
    tab.click("Yours")
  }

  // Each quotation shows its own spelling.
  wait(1s)
  expect tab.texts(css("#quotations td:nth-child(-n + 2)"))[..4] == ["ec", "ec", "ek", "ek"]
  tab.click(css("#quotations tbody tr:first-child button"))
  expect tab.texts(css("#quotation blockquote .older, #quotation dd"))[..2] == ["ec", "ec"]
}

test "marks stay with their spellings when the sheet is edited, and can be changed" {
  set_time_limit(120s)
  tab = tab_with(four_spellings(), marks: ["ek older", "eg newer", "ec older", "ég newer"])
  tab.click("Use your own")
  paste_sheet(
    tab,
    four_spellings().replace("composed\n", "composed\njeg,Ari,N,1499\nÉG,Ari,N,1499\n"),
  )
  expect ["ek older", "eg newer", "ec older", "ÉG newer"].all(it => tab.is_checked(it))
  expect tab.is_visible("1 spelling has still to be marked.") and tab.is_disabled("Measure them")
  tab.click("jeg newer")

  // A mark that isn't kept yet outlasts a fault, too.
  sheet = tab.value("Quotations as CSV")
  paste_sheet(tab, "{sheet}\nek")
  paste_sheet(tab, sheet)
  tab.click("Measure them")
  expect headline(tab)[2] == "Counted with eg: ÉG, jeg"
  tab.click("Use your own")
  tab.click("jeg older")
  tab.click("Measure them")
  expect headline(tab)[1..] == ["Counted with ek: ec, jeg", "Counted with eg: ÉG"]
}

test "a space makes two spellings different" {
  tab = tab_with(respelled(year => if year < 1400 { "á meðan" } else { "ámeðan" }))
  expect headline(tab) == ["ámeðan overtook á meðan around 1400."]
}

test "a long s, or a sharp one, makes two spellings different" {
  (older, newer) = each(("ſem", "sem"), ("daß", "dass"))
  tab = tab_with(respelled(year => if year < 1400 { older } else { newer }))
  expect headline(tab) == ["{newer} overtook {older} around 1400."]
}

test "a long s is kept apart from a short one, in the marks, the table and the download" {
  tab = open_tab("/")
  tab.click("Use your own")
  paste_sheet(tab, long_s_sheet())
  expect tab.texts(css(".spelling")) == ["svo 100 rows", "sva 99 rows", "ſva 1 row"]
  for mark in ["ſva older", "sva older", "svo newer"] {
    expect tab.is_disabled("Measure them")
    tab.click(mark)
  }

  tab.click("Measure them")
  expect headline(tab) == ["svo overtook sva around 1400.", "Counted with sva: ſva"]
  expect tab.texts(css("#quotations td:nth-child(2)"))[..2] == ["ſva", "sva"]
  tab.click("Download CSV")
  lines = tab.downloads()[0].body.utf8_lossy().lines()
  expect ["ſva,", "sva,"].map(word => lines.count(it => it.starts_with(word))) == [1, 99]
}

test "two spellings come unmarked if either has only late copies, and one mark gives the other" {
  set_time_limit(120s)
  last_copied = each(1399, 1499)
  tab = open_tab("/")
  if each(false, true) { tab.click("Date by composition") }
  tab.click("Use your own")
  paste_sheet(tab, copied_late(year => year <= last_copied))
  expect tab.count(css(".spelling-marks :checked")) == 0 and tab.is_disabled("Measure them")
  tab.click("eg newer")
  expect tab.is_checked("ek older")
  tab.click("Measure them")
  tab.click("Date by composition")
  expect headline(tab) == ["eg overtook ek around 1400."]
}

test "two spellings come marked if each has a quotation that isn't a late copy" {
  tab = open_tab("/")
  tab.click("Use your own")
  paste_sheet(tab, copied_late(year => year < 1400 and year % 2 == 0))
  expect tab.is_checked("eg newer") and tab.is_checked("ek older")
}

fn abbreviated() -> Text {
  respelled(year => if 1400 <= year < 1430 { "e." } else { none })
}

const abbreviated_marks: List<Text> = ["e. neither", "ek older", "eg newer"]

test "rows marked neither are in the table, and leave a gap" {
  set_time_limit(120s)
  tab = tab_with(abbreviated(), marks: abbreviated_marks)
  expect headline(tab) == ["eg overtook ek, but the evidence can’t say when.", "Not counted: e."]
  expect findings(tab)[..2] == ["Not dated", "It falls in a gap in the evidence, 1399–1430."]
  expect findings(tab)[7] == "No finding rests on any one of 170 writers."
  wait(1s)
  expect tab.texts(css("#in-view"))[0].starts_with("200 of 200 may be from 1300–1499")
  tab.type("First year shown", "1429")
  wait(1s)
  expect tab.texts(css("#quotations td:last-child"))[..2] == ["Not counted", "Counted"]

  tab.click("Use your own")
  tab.click("e. newer")
  tab.click("Measure them")
  expect findings(tab) == plain_findings
}

fn all_that_is_measured(tab: BrowserTab) -> (List<Text>, List<Text?>) {
  (
    tab.texts(
      css(".findings dd, .outcome dd, .tried li, .region, #unplaced, #years-shown, #writers td")
    ),
    [".share", ".band", ".naive", ".dots .older.heavy"].map(
      it => tab.attribute(css("#plot {it}"), "d")
    ),
  )
}

test "a row marked neither changes no figure, region, dot or experiment, even from other years" {
  set_time_limit(120s)
  strays = "composed\n{"e.,Busy,Elsewhere,1100\n".repeat(3)}e.,N OLDER 1300,n,1300\ne.,?,?,1350\n"
  (tab, deleted) = (open_tab("/"), open_tab("/", browser: "other"))
  bring(tab, plain_sheet().replace("composed\n", strays), marks: abbreviated_marks)
  bring(deleted, plain_sheet())
  expect all_that_is_measured(tab) == all_that_is_measured(deleted)
  for it in [tab, deleted] {
    it.click("Duplicate the busiest writer")
    it.click("Forge 200 late copies")
  }

  expect all_that_is_measured(tab) == all_that_is_measured(deleted)
  wait(1s)
  expect tab.texts(css("#in-view"))[0].starts_with("403 of 406 may be from 1300–1499")
  tab.click(css("#quotations tbody tr:first-child button"))
  expect tab.texts(css("#quotation dd")) == [
    "e.",
    "Busy",
    "Elsewhere",
    "1100",
    "Original",
    "Not counted. Its spelling is marked neither older nor newer.",
  ]
  expect tab.count(css(".chosen-ring")) == 0
}

// Opens the download of the abbreviated sheet in a fresh browser, and leaves the dialog open.
fn with_download() -> BrowserTab {
  tab = tab_with(abbreviated(), marks: abbreviated_marks)
  tab.click("Download CSV")
  other = open_tab("/", browser: "other")
  other.add_file("study.csv", "text/csv", tab.downloads()[0].body)
  other.click("Use your own")
  other.drop_files(css(".drop-zone"), ["study.csv"])
  other
}

test "a download has every row, arrives marked and gives the same findings" {
  set_time_limit(120s)
  tab = with_download()
  lines = tab.value("Quotations as CSV").lines()
  expect lines[0].ends_with(
    "form,writer,region,composed,copied,text,translation,manuscript,counts as"
  )
  expect lines.size == 201 and lines[101] == "e.,N newer 1400,N,1400,,,,,neither"
  expect abbreviated_marks.all(it => tab.is_checked(it))
  tab.click("Measure them")
  first = open_tab("/")
  first.click("Yours")
  expect all_that_is_measured(tab) == all_that_is_measured(first)
}

test "a changed mark overrules the sheet's, through edits, until the sheet is brought in again" {
  set_time_limit(120s)
  tab = with_download()
  sheet = tab.value("Quotations as CSV")
  tab.click("e. newer")
  expect tab.texts(css(".spelling"))[2] == "e. 30 rows, neither in the sheet"
  tab.click("Measure them")
  tab.reload()
  tab.click("Yours")
  expect findings(tab) == plain_findings

  tab.click("Use your own")
  tab.paste("Quotations as CSV", "e.,Ari,N,1400,,,,,neither")
  expect tab.texts(css(".spelling"))[2] == "e. 31 rows, neither in the sheet"
    and tab.is_checked("e. newer")
  if each(true, false) {
    tab.drop_files(css(".drop-zone"), ["study.csv"])
    tab.click("Replace")
  } else {
    paste_sheet(tab, sheet)
  }

  expect tab.is_checked("e. neither")
}

test "of two spellings that are equally early, the later by character codes comes marked newer" {
  (older, newer) = each(("sem", "ſem"), ("jeg", "ég"))
  (first, second) = each((older, newer), (newer, older))
  tab = open_tab("/")
  tab.click("Use your own")
  paste_sheet(tab, "form,writer,region,composed\n{first},Ari,N,1400\n{second},Jón,N,1400")
  expect tab.is_checked("{newer} newer") and tab.is_checked("{older} older")
}

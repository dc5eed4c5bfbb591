import test_tabs { css, open_tab }
import ../rules/helpers { turning_in }
import ./pasting {
  as_sheet, as_sheet_with, bring, findings, paste_sheet, plain_findings, plain_rows, plain_sheet,
  respelled, tab_with,
}

with test_tabs

test "pasted quotations are measured, and are still there after a reload" {
  tab = tab_with(as_sheet(turning_in(1400, years: "1350-1449").reversed()))

  // With the taper, k years' weights add up to k(k + 1)/2 out of 900. That first reaches a fifth 11
  // years before 1400, where k is 19, and the curve is symmetrical.
  expect tab.texts(css(".headline")) == ["eg overtook ek around 1400."]
  expect tab.texts(css("#duration dd")) == ["22 years", "From 20% (1389) to 80% (1411)."]
  expect tab.texts(css("#lead dd"))
    == ["No clear leader", "Fewer than two regions have enough evidence."]
  expect tab.texts(css("#survival dd"))
    == ["It survives", "No finding rests on any one of 100 writers."]
  expect tab.count(css(".spread-map, .about strong")) == 0
  tab.reload()
  expect tab.count(css(".spread-map")) == 1
  tab.click("Yours")
  expect tab.texts(css(".headline")) == ["eg overtook ek around 1400."]
}

test "the scholar can say that the other form is the newer" {
  tab = open_tab("/")
  tab.click("Use your own")
  paste_sheet(tab, as_sheet(plain_rows().reversed()))
  expect tab.texts(css("#verdict p"))[..1]
    == ["Found 200 quotations by 200 writers, with 0 late copies."]
  expect tab.is_checked("eg newer") and tab.is_checked("ek older")
  tab.click("ek newer")
  expect tab.is_disabled("Measure them")
  expect tab.is_visible("Mark at least one spelling older, and one newer.")
  tab.click("eg older")
  tab.click("Measure them")
  expect tab.texts(css(".headline")) == ["This evidence doesn’t show ek overtaking eg."]
}

test "the scholar's choice of the newer form outlasts a row that spells it with a capital" {
  tab = open_tab("/")
  tab.click("Use your own")
  paste_sheet(tab, plain_sheet())
  tab.click("ek newer")
  tab.click("eg older")
  tab.click("Measure them")
  bring(tab, respelled(year => if year == 1300 { "Ek" } else { none }))
  expect tab.texts(css(".headline")) == ["This evidence doesn’t show Ek overtaking eg."]
}

test "a sheet in which no date of copying was found says so, since its heading may be wrong" {
  tab = open_tab("/")
  tab.click("Use your own")
  rows = "\nek,Ari,N,1400,\neg,Jón,N,1200,1700"
  paste_sheet(tab, "form,writer,region,composed,{each("copy", "Copied in", "")}{rows}")
  expect tab.has_text(css("#verdict"), "Every one counts as an original")
  paste_sheet(tab, "form,writer,region,composed,copied{rows}")
  expect tab.texts(css("#verdict p")) == [
    "Found 2 quotations by 2 writers, with 1 late copy.",
    "0 rows are unnamed, and 0 are unplaced.",
  ]
}

test "a faulty sheet is explained, and isn't lost when the dialog is closed" {
  tab = open_tab("/")
  tab.click("Use your own")
  expect tab.is_disabled("Measure them") and tab.texts(css("#marks-needed")).join("") == ""
  faulty = "form,writer,region,composed\n,Ari,N,1400"
  tab.type("Quotations as CSV", faulty)
  expect tab.texts(css("#verdict")) == ["On line 2, “form” is blank."]
    and tab.is_disabled("Measure them")
  tab.press("escape")
  tab.click("Use your own")
  expect tab.value("Quotations as CSV") == faulty
}

test "every faulty line is listed at once, with its reason" {
  dates = ["1350", "1390-10", "1351", "before 1350", "1300s", "1352", "c. 795", "8th century"]
  rows = List.filled_by(dates.size, i => "\n{["ek", "eg"][i % 2]},Ari,N,{dates[i]}")
  tab = open_tab("/")
  tab.click("Use your own")
  paste_sheet(tab, "form,writer,region,composed{rows.join("")}")
  expect tab.texts(css("#verdict p")) == [3, 5, 6, 8, 9].map(line => {
    "On line {line}, “{dates[line - 2]}” isn’t a date from 800 to 2100, such as 1350, c. 1350, 1325-75 or 14th century."
  })

  expect tab.is_disabled("Measure them")
}

test "only the first 20 faulty lines are listed, and the rest are counted" {
  (count, rest) =
    each((20, ""), (21, "There is 1 more faulty line."), (25, "There are 5 more faulty lines."))
  tab = open_tab("/")
  tab.click("Use your own")
  paste_sheet(tab, "form,writer,region,composed" + "\nek,Ari,N,".repeat(count))
  said = tab.texts(css("#verdict p"))
  expect said[..20] == List.filled_by(20, i => "On line {i + 2}, “composed” is blank.")
  expect said[20..].join("") == rest
}

test "a sound sheet's unnamed and unplaced rows are counted" {
  tab = open_tab("/")
  tab.click("Use your own")
  paste_sheet(
    tab,
    "form,writer,region,composed\nek,,N,1300\nek,anon,?,1300\neg,?,N,1400\neg,Ari,N,1400",
  )
  expect tab.texts(css("#verdict p"))[..2] == [
    "Found 4 quotations by 2 writers, with 0 late copies.",
    "3 rows are unnamed, and 1 is unplaced.",
  ]
}

test "columns that are ignored are named, and change nothing" {
  tab = open_tab("/")
  tab.click("Use your own")
  paste_sheet(tab, as_sheet_with(plain_rows(), "notes,date copied", _ => "a note,1700"))
  expect tab.is_visible("These columns are ignored: “notes” and “date copied”.")
  tab.click("Measure them")
  expect findings(tab) == plain_findings
}

test "a file asks before it replaces quotations that were typed, or kept" {
  set_time_limit(120s)
  tab = open_tab("/")
  tab.add_file("other.csv", "text/csv", as_sheet(turning_in(1410)).bytes)
  if each(false, true) { bring(tab, plain_sheet()) }
  tab.click("Use your own")
  paste_sheet(tab, plain_sheet())
  tab.drop_files(css(".drop-zone"), ["other.csv"])
  tab.click("Cancel")
  expect tab.value("Quotations as CSV") == plain_sheet()
  tab.drop_files(css(".drop-zone"), ["other.csv"])
  tab.click("Replace")
  expect tab.value("Quotations as CSV") == as_sheet(turning_in(1410))
}

test "a file that isn't UTF-8 is refused" {
  tab = open_tab("/")
  tab.add_file("old.csv", "text/csv", [0x6d, 0x61, 0xf0, 0x72])
  tab.click("Use your own")
  tab.drop_files(css(".drop-zone"), ["old.csv"])
  expect tab.has_text(css("#verdict"), "isn’t UTF-8")
}

import csv
import test_tabs { BrowserTab, css, open_tab, wait }
import ../rules/helpers { yearly }
import ./pasting {
  as_sheet, bring, copied_late, findings, plain_findings, plain_sheet, respelled, tab_with,
}

with test_tabs

// The headings and then each row, with commas between the cells.
fn lines(tab: BrowserTab) -> List<Text> {
  tab.texts(css("#half-centuries th, #half-centuries td")).chunks(4).map(it => it.join(","))
}

const plain_lines: List<Text> = [
  "Period,ek,eg,Share",
  "1300–1349,50,0,0%",
  "1350–1399,50,0,0%",
  "1400–1449,0,50,100%",
  "1450–1499,0,50,100%",
  "All,100,100,50%",
]

const headings = "form,writer,region,composed,copied"

test "the table comes before the regions, and zooming and smoothing don't change it" {
  set_time_limit(120s)
  tab = tab_with(plain_sheet())
  expect tab.texts(css(".chapter > h2"))[..2] == ["By half-century", "Region by region"]
  expect lines(tab) == plain_lines and findings(tab) == plain_findings
  tab.type("First year shown", "1390")
  tab.type("Last year shown", "1410")
  wait(1s)
  expect tab.texts(css("#years-shown")) == ["1390–1410"] and lines(tab) == plain_lines
  tab.click("±15 years")
  expect lines(tab) == plain_lines
}

test "the table follows a fire, and its undoing" {
  tab = tab_with(plain_sheet())
  tab.click("Burn the turning years")
  expect lines(tab)[1..] == [
    "1300–1349,50,0,0%",
    "1350–1399,30,0,0%",
    "1400–1449,0,29,100%",
    "1450–1499,0,50,100%",
    "All,80,79,50%",
  ]
  tab.click("Undo experiment 1")
  expect lines(tab) == plain_lines
}

test "a half is rounded up, and an empty period has a dash" {
  older = as_sheet(yearly(:older, "1310-1316", region: "N"))
  expect lines(tab_with("{older}\neg,Ari,N,1349\neg,Jón,N,1450"))[1..] == [
    "1300–1349,7,1,13%",
    "1350–1399,0,0,–",
    "1400–1449,0,0,–",
    "1450–1499,0,1,100%",
    "All,7,2,22%",
  ]
}

test "a late copy is counted where the setting puts it" {
  tab = tab_with("{copied_late(_ => false)}\neg,Ari,N,1310,1520")
  expect lines(tab) == plain_lines
  tab.click("Date by composition")
  expect lines(tab)[1..] == ["1300–1349,50,1,2%"] + plain_lines[2..5] + ["All,100,101,50%"]
  tab.click("Date by the copy")
  expect lines(tab) == plain_lines[..5] + ["1500–1549,0,1,100%", "All,100,101,50%"]
}

test "a spelling counts with its side, and one marked neither doesn't count" {
  sheet = respelled(year => match year {
    1300..=1309 => "ec"
    1400..=1429 => "e."
    else => none
  })

  tab = tab_with(sheet, marks: ["ek older", "ec older", "eg newer", "e. neither"])
  expect lines(tab)
    == plain_lines[..3] + ["1400–1449,0,20,100%", "1450–1499,0,50,100%", "All,100,70,41%"]
}

test "if nothing is counted, the section says so" {
  tab = tab_with("{headings},counts as\nek,Ari,N,1300,1700,older\neg,Jón,N,1400,1700,newer")
  expect tab.texts(css("[aria-label='By half-century'] p"))
    == ["Nothing is counted, so there’s no table."]
  expect tab.count(css("#half-centuries")) == 0 and not tab.is_visible("Download table")
  tab.click("Date by the copy")
  expect lines(tab)[1..] == ["1700–1749,1,1,50%", "All,1,1,50%"]
  expect tab.is_visible("Download table")
}

test "a range is spread over its periods, and an unplaced quotation counts" {
  rows = "\nek,Ari,N,14th century,\neg,Jón,?,1325-50,\neg,Helga,S,1390-1429,"

  // Jón has 25/26 in the first period, and 1/26 in the second, where Helga has 1/4.
  expect lines(tab_with("{headings}{rows}"))[1..] == [
    "1300–1349,0.5,1,66%",
    "1350–1399,0.5,0.3,37%",
    "1400–1449,0,0.8,100%",
    "All,1,2,67%",
  ]
}

test "duplicating a writer moves no share, unless each quotation has a vote" {
  tab = tab_with("{headings}\nek,Ari,N,1300,\neg,Jón,N,1310,\neg,Jón,N,1350,")
  expect lines(tab)[1..] == ["1300–1349,1,1,33%", "1350–1399,0,1,100%", "All,1,2,50%"]
  tab.click("Duplicate the busiest writer")
  expect lines(tab)[1..] == ["1300–1349,1,2,33%", "1350–1399,0,2,100%", "All,1,4,50%"]
  tab.click("Each quotation")
  expect lines(tab)[1..] == ["1300–1349,1,2,67%", "1350–1399,0,2,100%", "All,1,4,80%"]
}

test "the table follows the open study" {
  tab = open_tab("/")
  expect lines(tab)[0] == "Period,maðr,maður,Share"
  tab.click("vér → við")
  expect lines(tab)[0] == "Period,vér,við,Share"
}

fn download(tab: BrowserTab) -> Text {
  tab.click("Download table")
  tab.downloads().last()?.text() else panic("nothing was downloaded")
}

fn as_file(rows: [Text]) -> Text { "\u{feff}{rows.join("\r\n")}\r\n" }

test "the download has the headings and the rows, under a name of its own" {
  tab = tab_with(plain_sheet())
  expect download(tab) == as_file(plain_lines)
  tab.click("Download CSV")
  expect tab.downloads().map(it => it.name) == ["ek-eg-by-half-century.csv", "ek-eg.csv"]
}

test "the download is just what's shown, with its slivers, dashes and experiments" {
  tab = tab_with("{headings}\nek,Ari,N,1325-50,\neg,Jón,N,1450,\neg,Jón,N,1451,")
  tab.click("Duplicate the busiest writer")
  expect lines(tab)[1..] == [
    "1300–1349,1,0,0%",
    "1350–1399,<0.1,0,0%",
    "1400–1449,0,0,–",
    "1450–1499,0,4,100%",
    "All,1,4,50%",
  ]

  // The row with a "<" is written in quotes, so the cells are compared and not the bytes.
  expect csv.rows(download(tab), ',').map(it => it.join(",")) == lines(tab)
}

test "a form's name can't add a column to the download, or run as a formula" {
  tab = tab_with("{headings}\n\"ek, ec\",Ari,N,1300,\n=eg,Jón,N,1310,")
  expect csv.rows(download(tab), ',')[0][1..] == ["ek, ec", "'=eg", "Share"]
}

test "the longest table has all its rows, and fits a phone however long the forms' names are" {
  set_time_limit(120s)
  long = "Vaðlaheiðarvegavinnuverkfærageymsluskúraútidyralyklakippuhringur"
  (older, newer) = each(("ek", "eg"), ("{long} ek", "{long} eg"))
  tab = open_tab("/")
  tab.resize(320, 740)
  tab.set_frame_rate(5)
  bring(tab, "{headings}\n{older},Ari,N,800,\n{newer},Jón,N,2100,")
  expect lines(tab).size == 29 and lines(tab)[27..] == ["2100–2149,0,1,100%", "All,1,1,50%"]
  expect not tab.overflows_horizontally(css("#half-centuries"))
  expect not tab.overflows_horizontally(css("html"))
}

test "a range that's typed with a long dash counts as any other, and is shown as any other" {
  tab = tab_with("{headings}\nek,Ari,N,1325—1375,\nek,Jón,N,1325—75,\neg,Helga,N,c. 1400—1410,")
  wait(1s)
  expect tab.texts(css("#quotations td:nth-child(5)")) == ["1325–1375", "1325—75", "c. 1400—1410"]
  expect lines(tab)[1..4] == ["1300–1349,1,0,0%", "1350–1399,1,0,0%", "1400–1449,0,1,100%"]
}

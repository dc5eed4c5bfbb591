// Ways to get a scholar's own quotations into the page in tests.
import test_tabs { BrowserTab, css, open_tab }
import ../rules/helpers { turning_in }
import ../rules/quotation { Quotation }
import ../studies/sheet { write_study }
import ../studies/study { Study }

pub fn paste_sheet(tab: BrowserTab, text: Str) {
  tab.type("Quotations as CSV", "")
  tab.paste("Quotations as CSV", text)
}

// Each of `marks` is a radio button to press first, such as "ek older".
pub fn bring(tab: BrowserTab, text: Str, marks: [Text] = []) {
  tab.click("Use your own")
  paste_sheet(tab, text)
  for mark in marks { tab.click(mark) }
  tab.click("Measure them")
}

// A new tab, into which this sheet has been brought.
pub fn tab_with(text: Str, marks: [Text] = []) -> BrowserTab {
  tab = open_tab("/")
  bring(tab, text, marks: marks)
  tab
}

const required_headings = "form,writer,region,composed"

fn required_cells(row: Quotation) -> Text {
  "{row.spelling},{row.writer},{row.region else ""},{row.composed.text()}"
}

// A sheet with just the columns that it needs, so it has no marks.
pub fn as_sheet(rows: [Quotation]) -> Text {
  required_headings + rows.map(it => "\n{required_cells(it)}").join("")
}

// The same with more columns, whose headings and cells have commas between them.
pub fn as_sheet_with(rows: [Quotation], headings: Str, cells: fn(Quotation) -> Text) -> Text {
  "{required_headings},{headings}" + rows.map(it => "\n{required_cells(it)},{cells(it)}").join("")
}

// A sheet with every column, in which ek is marked older and eg newer.
pub fn as_download(rows: List<Quotation>) -> Text {
  write_study(Study.of_pair("ek", "eg", "", rows))
}

// Each year has a writer of its own, who uses "ek" in 1300-1399 and "eg" in 1400-1499.
pub fn plain_rows() -> List<Quotation> { turning_in(1400, region: "N") }

pub fn plain_sheet() -> Text { as_sheet(plain_rows()) }

// The plain sheet, with another spelling in each year for which one is given.
pub fn respelled(spelling_in: fn(Int) -> Text?) -> Text {
  as_sheet(plain_rows()
    .map(it => Quotation { ..it, spelling: spelling_in(it.composed.from) else it.spelling }))
}

// The plain sheet, with the rows of some years copied in 1650.
pub fn copied_late(is_copied: fn(Int) -> Bool) -> Text {
  as_sheet_with(plain_rows(), "copied", it => if is_copied(it.composed.from) { "1650" } else { "" })
}

pub fn long_s_sheet() -> Text {
  respelled(year => match year {
    1300 => "ſva"
    1350 => "Sva"
    1301..=1399 => "sva"
    else => "svo"
  })
}

pub fn findings(tab: BrowserTab) -> List<Text> { tab.texts(css(".findings dd")) }

pub const plain_findings: List<Text> = [
  "1400",
  "The band allows 1394 to 1406.",
  "22 years",
  "From 20% (1389) to 80% (1411).",
  "No clear leader",
  "Fewer than two regions have enough evidence.",
  "It survives",
  "No finding rests on any one of 200 writers.",
]

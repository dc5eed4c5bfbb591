// Ways to get a scholar's own quotations into the page in tests.
import test_tabs { BrowserTab, css, open_tab }
import ../rules/quotation { Quotation }
import ../studies/sheet { write_study }
import ../studies/study { Study }

pub fn paste_sheet(tab: BrowserTab, text: Str) {
  tab.type("Quotations as CSV", "")
  tab.paste("Quotations as CSV", text)
}

pub fn bring(tab: BrowserTab, text: Str) {
  tab.click("Use your own")
  paste_sheet(tab, text)
  tab.click("Measure them")
}

// A row for each year from `first` to `last`.
pub fn each_year(first: Int, last: Int, row: fn(Int) -> Text) -> Text {
  List.filled_by(last - first + 1, i => "\n{row(first + i)}").join("")
}

pub fn plain_form(year: Int) -> Text {
  if year < 1400 { "ek" } else { "eg" }
}

// Each year has a writer of its own, who uses "ek" in 1300-1399 and "eg" in 1400-1499.
pub fn plain_sheet(form: fn(Int) -> Text) -> Text {
  "form,writer,region,composed"
    + each_year(1300, 1499, year => "{form(year)},Writer {year},N,{year}")
}

// The plain sheet, with the rows of some years copied in 1650.
pub fn copied_late(is_copied: fn(Int) -> Bool) -> Text {
  "form,writer,region,composed,copied" + each_year(1300, 1499, year => {
    "{plain_form(year)},Writer {year},N,{year},{if is_copied(year) { "1650" } else { "" }}"
  })
}

pub fn long_s_sheet() -> Text {
  plain_sheet(year => match year {
    1300 => "ſva"
    1350 => "Sva"
    1301..=1399 => "sva"
    else => "svo"
  })
}

pub fn findings(tab: BrowserTab) -> List<Text> { tab.texts(css(".findings dd")) }

pub const plain_findings: List<Text> = [
  "1400",
  "The band allows 1394 to 1406.",
  "22 years",
  "From 20% (1389) to 80% (1411).",
  "No clear leader",
  "Fewer than two regions have enough evidence.",
  "It survives",
  "No finding rests on any one of 200 writers.",
]

pub fn tab_with(quotations: List<Quotation>) -> BrowserTab {
  tab = open_tab("/")
  bring(tab, write_study(Study.of_pair("ek", "eg", "", quotations)))
  tab
}

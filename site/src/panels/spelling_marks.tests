import test_tabs { BrowserTab, css, open_tab, wait }
import ./pasting { findings, paste_sheet, plain_findings, plain_form, plain_sheet }

with test_tabs

fn four_spellings() -> Text {
  plain_sheet(year => if year % 4 != 0 {
    plain_form(year)
  } else if year < 1400 {
    "ec"
  } else {
    "ég"
  })
}

fn measure_with(tab: BrowserTab, sheet: Str, marks: [Text]) {
  tab.click("Use your own")
  paste_sheet(tab, sheet)
  for mark in marks { tab.click(mark) }
  tab.click("Measure them")
}

fn headline(tab: BrowserTab) -> List<Text> { tab.texts(css(".headline, .other-spellings li")) }

test "four spellings are measured once they're all marked, and their marks are kept" {
  tab = open_tab("/")
  tab.click("Use your own")
  paste_sheet(tab, four_spellings())
  expect tab.texts(css(".spelling")) == ["ek 75 rows", "eg 75 rows", "ec 25 rows", "ég 25 rows"]
  expect tab.is_visible("4 spellings have still to be marked.")
  for mark in ["ek older", "eg newer", "ec older", "ég newer"] {
    expect tab.is_disabled("Measure them")
    tab.click(mark)
  }

  tab.click("Measure them")
  for _ in 0..2 {
    expect headline(tab)
      == ["eg overtook ek around 1400.", "Counted with ek: ec", "Counted with eg: ég"]
    expect findings(tab) == plain_findings
    tab.reload()
    tab.click("Yours")
  }

  // Each quotation shows its own spelling.
  wait(1s)
  expect tab.texts(css("#quotations td:nth-child(-n + 2)"))[..4] == ["ec", "ec", "ek", "ek"]
  tab.click(css("#quotations tbody tr:first-child button"))
  expect tab.texts(css("#quotation blockquote .older")) == ["ec"]
}

test "marks stay with their spellings when the sheet is edited, and can be changed" {
  tab = open_tab("/")
  measure_with(tab, four_spellings(), ["ek older", "eg newer", "ec older", "ég newer"])
  tab.click("Use your own")
  paste_sheet(
    tab,
    four_spellings().replace("composed\n", "composed\njeg,Ari,N,1499\nÉG,Ari,N,1499\n"),
  )
  expect ["ek older", "eg newer", "ec older", "ÉG newer"].all(it => tab.is_checked(it))
  expect tab.is_visible("1 spelling has still to be marked.") and tab.is_disabled("Measure them")
  tab.click("jeg newer")

  // A mark that isn't kept yet outlasts a fault, too.
  sheet = tab.value("Quotations as CSV")
  paste_sheet(tab, "{sheet}\nek")
  paste_sheet(tab, sheet)
  tab.click("Measure them")
  expect headline(tab)[2] == "Counted with eg: ÉG, jeg"
  tab.click("Use your own")
  tab.click("jeg older")
  tab.click("Measure them")
  expect headline(tab)[1..] == ["Counted with ek: ec, jeg", "Counted with eg: ÉG"]
}

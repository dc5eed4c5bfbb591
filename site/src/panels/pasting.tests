// Ways to get a scholar's own quotations into the page in tests.
import test_tabs { BrowserTab, open_tab }
import ../rules/quotation { Quotation }
import ../studies/sheet { write_study }
import ../studies/study { Study }

pub fn paste_sheet(tab: BrowserTab, text: Str) {
  tab.type("Quotations as CSV", "")
  tab.paste("Quotations as CSV", text)
}

pub fn bring(tab: BrowserTab, text: Str) {
  tab.click("Use your own")
  paste_sheet(tab, text)
  tab.click("Measure them")
}

pub fn tab_with(quotations: List<Quotation>) -> BrowserTab {
  tab = open_tab("/")
  bring(tab, write_study(Study { older: "ek", newer: "eg", about: "", quotations }))
  tab
}

import test_tabs { BrowserTab, css, open_tab }
import ./panels/pasting { each_year, paste_sheet, plain_form, plain_sheet }

with test_tabs

// This is all that the page used to keep.
data Unmarked { sheet: Text, newer: Text }
Unmarked is Json

fn tab_that_kept(sheet: Str, newer: Str) -> BrowserTab {
  tab = open_tab("/")
  tab.store(:local, "own-study", json.encode(Unmarked { sheet, newer }))
  tab.reload()
  tab.click("Yours")
  tab
}

const reversed = "This evidence doesn’t show ek overtaking eg."

test "a study that was kept before there were marks opens with the same newer form" {
  (newer, headline) = each(("eg", "eg overtook ek around 1400."), ("ek", reversed))
  expect tab_that_kept(plain_sheet(plain_form), newer).texts(css(".headline")) == [headline]
}

test "both of such a study's marks stay when a spelling is added" {
  tab = tab_that_kept(plain_sheet(plain_form), "ek")
  tab.click("Use your own")
  paste_sheet(tab, plain_sheet(plain_form) + "\nég,Ari,N,1450")
  expect tab.is_checked("ek newer") and tab.is_checked("eg older")
}

test "such a study opens the same, whatever it had under “counts as”" {
  (for_ek, for_eg) = each(("older", "newer"), ("neither", ""), ("a pronoun", "?"))
  rows = each_year(1300, 1499, year => {
    "{plain_form(year)},Writer {year},N,{year},{if year < 1400 { for_ek } else { for_eg }}"
  })

  tab = tab_that_kept("form,writer,region,composed,counts as{rows}", "ek")
  expect tab.texts(css(".headline")) == [reversed]
}

test "such a study opens even if its manuscripts would now be too many writers" {
  rows = List.filled_by(2_001, i => "\n{["ek", "eg"][i % 2]},Anonymous,N,1400,AM {i}")
  tab = tab_that_kept("form,writer,region,composed,manuscript{rows.join("")}", "eg")
  expect tab.texts(css("#writers tbody td:nth-child(-n + 2)")) == ["Anonymous", "2001"]
}

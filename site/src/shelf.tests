import test_tabs { BrowserTab, css, open_tab, wait }
import ./panels/pasting {
  as_sheet, as_sheet_with, bring, long_s_sheet, paste_sheet, plain_rows, plain_sheet, respelled,
  tab_with,
}
import ./rules/helpers { turning_in }

with test_tabs

// This is all that the page used to keep.
data Unmarked { sheet: Text, newer: Text }
Unmarked is Json

fn tab_that_kept(sheet: Str, newer: Str) -> BrowserTab {
  tab_that_stored(json.encode(Unmarked { sheet, newer }))
}

fn tab_that_stored(text: Str) -> BrowserTab {
  tab = open_tab("/")
  tab.store(:local, "own-study", text)
  tab.reload()
  tab.click("Yours")
  tab
}

const reversed = "This evidence doesn’t show ek overtaking eg."

test "a study that was kept before there were marks opens with the same newer form" {
  (newer, headline) = each(("eg", "eg overtook ek around 1400."), ("ek", reversed))
  expect tab_that_kept(plain_sheet(), newer).texts(css(".headline")) == [headline]
}

test "a study from before there were marks keeps both its sides when a spelling is added" {
  tab = tab_that_kept(plain_sheet(), "ek")
  tab.click("Use your own")
  paste_sheet(tab, plain_sheet() + "\nég,Ari,N,1450")
  expect tab.is_checked("ek newer") and tab.is_checked("eg older")
}

test "a study from before there were marks opens the same, whatever it had under “counts as”" {
  (for_ek, for_eg) = each(("older", "newer"), ("neither", ""), ("a pronoun", "?"))
  sheet =
    as_sheet_with(plain_rows(), "counts as", it => if it.form == :older { for_ek } else { for_eg })
  tab = tab_that_kept(sheet, "ek")
  expect tab.texts(css(".headline")) == [reversed]
}

test "a study from before there were marks opens even if its manuscripts are now too many writers" {
  rows = List.filled_by(2_001, i => "\n{["ek", "eg"][i % 2]},Anonymous,N,1400,AM {i}")
  tab = tab_that_kept("form,writer,region,composed,manuscript{rows.join("")}", "eg")
  expect tab.texts(css("#writers tbody td:nth-child(-n + 2)")) == ["Anonymous", "2001"]
}

fn tab_that_marked(sheet: Str, marks: List<Decision>) -> BrowserTab {
  tab_that_stored(json.encode(Saved { sheet, newer: "svo", marks }))
}

const long_s_marks: List<Decision> = [
  Decision { word: "ſva", mark: :older },
  Decision { word: "svo", mark: :newer },
]

test "a study that was kept when ſ was s opens with both spellings on the side that they shared" {
  tab = if each(true, false) {
    tab_that_marked(long_s_sheet(), long_s_marks)
  } else {
    tab_that_kept(long_s_sheet(), "svo")
  }

  expect tab.texts(css(".headline, .other-spellings li"))
    == ["svo overtook sva around 1400.", "Counted with sva: ſva"]

  // From then on, each has a mark of its own.
  tab.click("Use your own")
  expect ["ſva older", "sva older", "svo newer"].all(it => tab.is_checked(it))
  tab.click("ſva neither")
  tab.click("Measure them")
  tab.reload()
  tab.click("Yours")
  expect tab.texts(css(".other-spellings li")) == ["Not counted: ſva"]

  // And one that's added isn't given another's.
  tab.click("Use your own")
  paste_sheet(tab, long_s_sheet() + "\nſvo,Ari,N,1450")
  expect tab.is_visible("1 spelling has still to be marked.")
}

test "spellings that were one when ſ was s stay on the newer side, even if the sheet marks one older" {
  sheet = "form,writer,region,composed,counts as\nſva,A,N,1400,\nsva,B,N,1400,older\nsvo,C,N,1300,"
  overruled: List<Decision> = [
    Decision { word: "ſva", mark: :newer, written: :older },
    Decision { word: "svo", mark: :older },
  ]
  tab = if each(true, false) {
    tab_that_marked(sheet, overruled)
  } else {
    tab_that_kept(sheet, "ſva")
  }

  expect tab.texts(css(".other-spellings .newer")) == ["sva", "ſva"]
}

test "a study from when ſ was s opens with more than 40 spellings, but can't be measured again" {
  others = List.filled_by(38, i => Decision { word: "f{i}", mark: :neither })
  sheet = long_s_sheet() + others.map(it => "\n{it.word},Ari,N,1400").join("")
  tab = tab_that_marked(sheet, long_s_marks + others)
  expect tab.texts(css(".headline")) == ["svo overtook sva around 1400."]
  tab.click("Use your own")
  expect tab.texts(css("#verdict")) == ["The page can measure at most 40 spellings."]
  expect tab.is_disabled("Measure them")
}

test "another tab's changes are followed, and clear the experiments" {
  set_time_limit(120s)
  first = tab_with(plain_sheet())
  first.click("Burn the turning years")
  second = tab_with(as_sheet(turning_in(1410)))
  wait(1s)
  expect first.texts(css(".headline")) == ["eg overtook ek around 1410."]

  second.click("Use your own")
  second.click("Forget them")
  second.click("Remove")
  wait(1s)
  for tab in [first, second] {
    expect tab.texts(css(".headline")) == ["maður overtook maðr around 1379."]
      and not tab.is_visible("Yours")
  }
}

test "a quotation that's open, and forgeries, give way to another tab's study of other words" {
  set_time_limit(120s)
  first = open_tab("/")
  first.set_frame_rate(5)
  bring(first, plain_sheet())
  first.click("Forge 200 late copies")
  first.click(css("#quotations tbody tr:first-child button"))
  wait(2s)
  first.type(css("[aria-label='The quotations'] input[type=search]"), "Forger 1")
  wait(1s)
  expect first.texts(css("#quotations tbody tr:first-child td"))[..3] == ["eg", "eg", "Forger 1"]

  bring(open_tab("/"), respelled(year => if year < 1400 { "vér" } else { "við" }))
  wait(1s)
  expect first.texts(css(".headline")) == ["við overtook vér around 1400."]
  expect first.texts(css("#quotations td:nth-child(1)"))[0] == "vér"
  expect first.count(css("#quotation, .tried li")) == 0
}

test "quotations that the browser has no room to keep are still measured" {
  tab = open_tab("/")
  tab.set_storage_full(true)
  bring(tab, plain_sheet())
  expect tab.texts(css(".headline")) == ["eg overtook ek around 1400."]
}

import test_tabs { css, open_tab, wait }
import ../rules/helpers { turning_in }
import ../rules/quotation { Quotation }
import ./pasting { as_sheet_with, bring, findings, plain_findings, plain_rows, tab_with }

with test_tabs

test "the writer on whom a finding rests is listed first, and leaving him out does what the row says" {
  tab = open_tab("/")
  tab.click("vér → við")
  expect tab.texts(css("#writers tbody tr:first-child td")) == [
    "Ari Hákonarson",
    "3",
    "1682",
    "137 years",
    "Suðurland",
    "Changes the leading region",
    "Leave out",
  ]
  expect tab.texts(css("#spread-lead li span:not(.bar)"))
    == ["Vesturland", "229 writers", "Suðurland", "1 writer"]
  expect tab.texts(css(".spreads .upset span:first-child")) == ["Suðurland"]
  tab.click("Leave out Ari Hákonarson")
  expect tab.texts(css(".findings .figure"))[..3] == ["1682", "137 years", "Suðurland"]
}

test "the trials follow the experiments" {
  tab = open_tab("/")
  tab.click("Duplicate the busiest writer")
  tab.click("Each quotation")
  tab.click("Date by composition")
  expect tab.texts(css("#writers tbody tr:first-child td"))[..3]
    == ["Bergur ábóti Sölvason", "440", "1371"]
}

test "the abbot hardly matters, unless each quotation has a vote" {
  tab = open_tab("/")
  expect tab.texts(css("#spread-turning li span:not(.bar)")) == [
    "1377", "4 writers", "1378", "8 writers", "1379", "256 writers", "1380", "12 writers", "1381",
    "7 writers",
  ]
  expect tab.count(css(".spreads .upset")) == 0
  tab.click("Each quotation")
  tab.click("Date by composition")
  expect tab.texts(css("#writers tbody tr:first-child td"))[..5]
    == ["Bergur ábóti Sölvason", "220", "1371", "137 years", "Norðurland"]
}

test "a toast's Undo brings a writer back, and does nothing once he's back already" {
  tab = open_tab("/")
  tab.click("vér → við")
  tab.click("Leave out Ari Hákonarson")
  tab.click("Undo")
  expect tab.texts(css("#lead .figure")) == ["Vesturland"]

  tab.click("Leave out Ari Hákonarson")
  tab.click("Undo experiment 1")
  tab.click("Duplicate the busiest writer")
  tab.click("Undo")
  expect tab.count(css(".tried li")) == 1
}

// The rows with no writers, and each in this manuscript.
fn unnamed_in(rows: [Quotation], manuscript: fn(Int) -> Text) -> Text {
  unnamed = rows.map(it => Quotation { ..it, writer: "" })
  as_sheet_with(unnamed, "manuscript", it => manuscript(it.composed.from))
}

test "each anonymous manuscript has a vote, and texts with no manuscript have one between them" {
  tab = tab_with(unnamed_in(plain_rows(), year => "AM {year}"))
  expect findings(tab) == plain_findings
  bring(tab, unnamed_in(plain_rows(), _ => ""))
  expect tab.texts(css("#writers tbody td:nth-child(-n + 2)")) == ["Anonymous", "200"]
  expect tab.attribute(css("#plot .share"), "d") == "" and findings(tab)[6] == "Untested"
}

test "unnamed texts whose manuscripts are blank, “?” and “Unknown” have one vote between them" {
  named = as_sheet_with(plain_rows(), "manuscript", _ => "")
  tab = tab_with(named + "\neg,,N,1380,\neg,,N,1380,?\neg,,N,1380,Unknown")
  expect findings(tab)[..3] == ["1400", "The band allows 1393 to 1406.", "23 years"]
  expect findings(tab)[7] == "No finding rests on any one of 201 writers."
  tab.type(css("[aria-label='Without each writer'] input[type=search]"), "Anonymous")
  wait(1s)
  expect tab.texts(css("#writers tbody td:nth-child(-n + 2)")) == ["Anonymous", "3"]
}

test "an anonymous manuscript has one vote, however many quotations it has" {
  named = as_sheet_with(plain_rows(), "manuscript", _ => "")
  first = "\neg,Anon.,N,1380,AM 132 fol."
  tab = tab_with(named + first)
  (alone, share) = (findings(tab), tab.attribute(css("#plot .share"), "d"))
  expect alone[..3] == ["1400", "The band allows 1393 to 1406.", "23 years"]
  expect alone[7] == "No finding rests on any one of 201 writers."

  bring(tab, named + first.repeat(150) + "\neg,?,N,1380,am 132 FOL.".repeat(150))
  expect findings(tab) == alone and tab.attribute(css("#plot .share"), "d") == share
  tab.type("Share in the year", "1380")
  expect tab.texts(css("#year-reading"))[0].starts_with("1380: 9% ")
  tab.click("Duplicate the busiest writer")
  expect tab.texts(css(".tried li")) == ["Duplicated Anonymous (AM 132 fol.)"]
  expect findings(tab) == alone and tab.attribute(css("#plot .share"), "d") == share
}

test "a manuscript is one writer, however its shelfmark is spaced" {
  shelfmarks = ["AM 132 fol.", "AM132 fol.", "AM 132fol.", "AM132fol."]
  rows = turning_in(1400, years: "1385-1414")
  tab = tab_with(unnamed_in(rows, year => shelfmarks[(year - 1385) % 4]))
  expect tab.texts(css("#writers tbody td:nth-child(-n + 2)")) == ["Anonymous (AM 132 fol.)", "30"]
  expect tab.attribute(css("#plot .share"), "d") == "" and findings(tab)[6] == "Untested"
}

test "a change that one writer's absence takes away doesn't survive, even with no date" {
  // The newer form has 4 writers in 10 in 1400, and 5 in 10 in 1500.
  rows = List.filled_by(20, i => {
    "{if 6 <= i < 15 { "eg" } else { "ek" }},Writer {i},Strandir,{if i < 10 { 1400 } else { 1500 }}"
  })

  tab = tab_with("form,writer,region,composed\n{rows.join("\n")}")
  expect tab.texts(css(".headline")) == ["eg overtook ek, but the evidence can’t say when."]
  expect tab.texts(css("#survival dd"))
    == ["It’s fragile", "Leaving out any of 5 writers changes the turning point."]
  expect tab.texts(css("#spread-turning li span:not(.bar)"))
    == ["in the gap of 1401–1499", "15 writers", "not by 1500", "5 writers"]
  expect tab.texts(css(".spreads .upset span:first-child")) == ["not by 1500"]
  tab.click("Leave out Writer 10")
  expect tab.texts(css(".headline")) == ["This evidence doesn’t show eg overtaking ek."]
}

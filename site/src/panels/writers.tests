import test_tabs { css, open_tab }

with test_tabs

test "the writer on whom a finding rests is listed first, and leaving him out does what the row says" {
  tab = open_tab("/")
  tab.click("vér → við")
  expect tab.texts(css("#writers tbody tr:first-child td")) == [
    "Ari Hákonarson",
    "3",
    "1682",
    "137 years",
    "Suðurland",
    "Changes the leading region",
    "Leave out",
  ]
  expect tab.texts(css("#spread-lead li span:not(.bar)"))
    == ["Vesturland", "229 writers", "Suðurland", "1 writer"]
  expect tab.texts(css(".spreads .upset span:first-child")) == ["Suðurland"]
  tab.click("Leave out Ari Hákonarson")
  expect tab.texts(css(".findings .figure"))[..3] == ["1682", "137 years", "Suðurland"]
}

test "the trials follow the experiments" {
  tab = open_tab("/")
  tab.click("Duplicate the busiest writer")
  tab.click("Each quotation")
  tab.click("Date by composition")
  expect tab.texts(css("#writers tbody tr:first-child td"))[..3]
    == ["Bergur ábóti Sölvason", "440", "1371"]
}

test "the abbot hardly matters, unless each quotation has a vote" {
  tab = open_tab("/")
  expect tab.texts(css("#spread-turning li span:not(.bar)")) == [
    "1377", "4 writers", "1378", "8 writers", "1379", "256 writers", "1380", "12 writers", "1381",
    "7 writers",
  ]
  expect tab.count(css(".spreads .upset")) == 0
  tab.click("Each quotation")
  tab.click("Date by composition")
  expect tab.texts(css("#writers tbody tr:first-child td"))[..5]
    == ["Bergur ábóti Sölvason", "220", "1371", "137 years", "Norðurland"]
}

test "a toast's Undo brings a writer back, and does nothing once he's back already" {
  tab = open_tab("/")
  tab.click("vér → við")
  tab.click("Leave out Ari Hákonarson")
  tab.click("Undo")
  expect tab.texts(css("#lead .figure")) == ["Vesturland"]

  tab.click("Leave out Ari Hákonarson")
  tab.click("Undo experiment 1")
  tab.click("Duplicate the busiest writer")
  tab.click("Undo")
  expect tab.count(css(".tried li")) == 1
}

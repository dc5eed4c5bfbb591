import test_tabs { css, open_tab, wait }
import ../rules/helpers { copied_in, quote }
import ./pasting { as_download, bring, tab_with }

with test_tabs

test "the table follows the years in the chart" {
  tab = open_tab("/")
  expect tab.texts(css("#in-view"))[0].starts_with("1,509 of 1,509 may be from 1180–1589")
  tab.type("First year shown", "1300")
  tab.type("Last year shown", "1399")
  wait(1s)
  expect tab.texts(css("#in-view"))[0].starts_with("473 of 1,509 may be from 1300–1399")
  tab.click("ek → eg")
  tab.type("First year shown", "1410")
  tab.type("Last year shown", "1440")
  wait(1s)
  expect tab.texts(css("#in-view"))[0].starts_with("0 of 1,035 may be from 1410–1440")
  expect tab.is_visible("No quotation is from these years.")
}

test "choosing a row opens its quotation, and takes the chart there" {
  set_time_limit(120s)
  tab = open_tab("/")
  tab.set_frame_rate(5)
  tab.click(css("#quotations tbody tr:first-child button"))
  wait(2s)
  expect tab.is_focused(css("#quotation"))
  expect tab.texts(css("#quotation dd")) == [
    "Loftur Hákonarson",
    "Vesturland",
    "1181–1205",
    "Original",
    "1/6 of its writer’s vote, spread over 1181–1205.",
  ]
  expect tab.texts(css("#years-shown")) == ["1188–1198"]

  // Its 25 years start 7.5 before the 10 that are shown.
  bar = tab.attribute(css(".chosen-date"), "style") else ""
  expect bar.contains("left: -75%") and bar.contains("width: 250%")
  tab.click("Leave writer out")
  expect tab.count(css("#quotation")) == 0
  expect tab.texts(css(".tried li")) == ["Left out Loftur Hákonarson"]
}

test "a quotation counts in the years that both dates allow, but is shown and downloaded as written" {
  saga = copied_in(quote("Ari", :older, "1300-1500"), "1200-1400")
  tab = tab_with(as_download([saga, quote("Björn", :newer, "1390")]))
  tab.click(css("#quotations tbody tr:first-child button"))
  expect tab.texts(css("#quotation dd"))[4].starts_with("Set aside.")
  tab.click(each("Date by composition", "Date by the copy"))
  expect tab.texts(css("#quotation dd"))[2..]
    == ["1300–1500", "1200–1400, late", "One vote, spread over 1300–1400."]
  tab.click("Show all the years")
  wait(2s)
  expect tab.texts(css("#years-shown")) == ["1300–1409"]
  tab.click("Download CSV")
  expect tab.downloads()[0].body.contains("ek,Ari,North,1300–1500,1200–1400,")
}

test "a catalogue's dates count as their years, and are shown and downloaded as typed" {
  rows = [
    "ek,Ari,N,14th century,c. 1320",
    "ek,Björn,N,c. 1350,c. 1380",
    "eg,Einar,N,c. 1350,c. 1381",
    "eg,Finnur,N,c. 1350,1340-60",
  ]

  tab = tab_with("form,writer,region,composed,copied\n{rows.join("\n")}")
  wait(1s)
  expect tab.texts(css("#quotations td:nth-child(n + 5)")) == [
    "14th century", "c. 1320", "Counted", "c. 1350", "c. 1380", "Counted", "c. 1350",
    "c. 1381, late", "Set aside", "c. 1350", "Original, 1340-60", "Counted",
  ]
  tab.click(css("#quotations tbody tr:first-child button"))
  expect tab.texts(css("#quotation dd"))[2..]
    == ["14th century (1300–1399)", "c. 1320 (1310–1330)", "One vote, spread over 1300–1330."]
  tab.click("Download CSV")
  for row in rows { expect tab.downloads()[0].body.contains("\n{row},") }
}

test "a manuscript is in the table and on the card, and a search finds it" {
  tab = open_tab("/")
  expect not tab.is_visible("Manuscript")
  bring(tab, "form,writer,region,composed,manuscript\nek,Ari,N,1300,\neg,Jón,N,1400,GKS 1005 fol.")
  wait(1s)
  expect tab.is_visible("Manuscript") and tab.count(css("#quotations tbody tr")) == 2
  tab.type(css("[aria-label='The quotations'] input[type=search]"), "gks 1005")
  wait(1s)
  expect tab.texts(css("#quotations tbody td"))[2..4] == ["Jón", "GKS 1005 fol."]
  tab.click(css("#quotations tbody button"))
  expect tab.texts(css("#quotation dd"))[..3] == ["Jón", "GKS 1005 fol.", "N"]
}

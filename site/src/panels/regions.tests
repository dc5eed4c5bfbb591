import test_tabs { css, open_tab }
import ../rules/helpers { turning_in }
import ../rules/quotation { Quotation }
import ./pasting { as_sheet, bring, findings, plain_findings, plain_rows, plain_sheet, tab_with }

with test_tabs

test "the regions are in the order in which they turned, and the leader is marked" {
  tab = open_tab("/")
  expect tab.texts(css(".region h3")) == ["Norðurland", "Vesturland", "Suðurland", "Austurland"]
  expect tab.texts(css(".region .turning")) == ["1335", "1372", "1411", "1436"]
  expect tab.texts(css(".region.leader h3")) == ["Norðurland"]
  expect tab.texts(css(".region p"))[0].starts_with("Turned in 1335. The band allows ")
}

test "regions that turned in a gap have no dates and no leader" {
  tab = open_tab("/")
  tab.click("ek → eg")
  expect tab.count(css(".region .gap")) == 4
  expect tab.count(css(".region .turning, .region.leader")) == 0
  expect tab.texts(css(".region p")).all(it => it.starts_with("Not dated. It falls in a gap"))
}

test "unplaced quotations count for the country, and in no region" {
  unknown = turning_in(1350)
    .map(it => Quotation { ..it, region: ["", "?", "Unknown"][it.composed.from % 3] })

  tab = open_tab("/")
  expect tab.count(css("#unplaced")) == 0
  bring(tab, as_sheet(plain_rows() + unknown))
  expect findings(tab)[..3] == ["1375", "The band allows 1359 to 1391.", "56 years"]
  expect findings(tab)[4..6] == ["No clear leader", "Fewer than two regions have enough evidence."]
  expect tab.texts(css(".region h3, .region .turning")) == ["N", "1400"]
  expect tab.texts(css("#unplaced"))[0].starts_with("200 quotations are unplaced.")
}

test "every experiment works when no quotation is placed" {
  tab = tab_with(plain_sheet().replace(",N,", ",?,"))
  expect findings(tab) == plain_findings
  expect tab.count(css(".region, .spread-map")) == 0
  expect tab.texts(css("#quotations tbody tr:first-child td"))[3] == "Unplaced"
  tab.click("Duplicate the busiest writer")
  tab.click("Forge 200 late copies")
  expect tab.texts(css("#unplaced"))[0].starts_with("401 quotations are unplaced.")
  expect findings(tab) == plain_findings and tab.count(css(".region")) == 0
  tab.click("Burn the turning years")
  expect findings(tab)[0] == "Not dated"
}

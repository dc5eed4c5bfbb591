import test_tabs { css, open_tab }

with test_tabs

test "the regions are in the order in which they turned, and the leader is marked" {
  tab = open_tab("/")
  expect tab.texts(css(".region h3")) == ["Norðurland", "Vesturland", "Suðurland", "Austurland"]
  expect tab.texts(css(".region .turning")) == ["1335", "1372", "1411", "1436"]
  expect tab.texts(css(".region.leader h3")) == ["Norðurland"]
  expect tab.texts(css(".region p"))[0].starts_with("Turned in 1335. The band allows ")
}

test "regions that turned in a gap have no dates and no leader" {
  tab = open_tab("/")
  tab.click("ek → eg")
  expect tab.count(css(".region .gap")) == 4
  expect tab.count(css(".region .turning, .region.leader")) == 0
  expect tab.texts(css(".region p")).all(it => it.starts_with("Not dated. It falls in a gap"))
}

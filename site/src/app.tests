import test_tabs { css, open_tab }

with test_tabs

test "the page opens on the first study, with its turning point marked" {
  tab = open_tab("/")
  expect tab.texts(css("#plot .turning")) == ["1379"]
  expect tab.count(css("#plot .gap")) == 0
}

test "the second study has a gap, and no turning point is marked in it" {
  tab = open_tab("/")
  tab.click("ek → eg")
  expect tab.texts(css("#plot .gap")) == ["Gap, 1401–1447"]
  expect tab.count(css("#plot .turning")) == 0
}

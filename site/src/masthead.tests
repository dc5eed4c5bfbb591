import test_tabs { css, open_tab }

with test_tabs

test "a downloaded study has no experiments in it, and gives the same findings when it's opened" {
  set_time_limit(120s)
  tab = open_tab("/")
  tab.click("vér → við")
  before = tab.texts(css(".findings dd"))
  tab.click("Burn the turning years")
  tab.click("Download CSV")
  file = tab.downloads()[0]
  expect file.name == "vér-við.csv"
  tab.add_file("mine.csv", "text/csv", file.body)
  tab.click("Use your own")
  tab.drop_files(css(".drop-zone"), ["mine.csv"])
  tab.click("Measure them")
  expect tab.texts(css(".findings dd")) == before
}

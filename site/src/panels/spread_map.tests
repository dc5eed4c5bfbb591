import test_tabs { css, open_tab, wait }

with test_tabs

test "the map opens at the turning point, and shows each quarter's share" {
  tab = open_tab("/")
  expect tab.texts(css(".spread-map figcaption")) == ["The share of maður in 1379"]
  expect tab.texts(css(".spread-map text"))
    == ["Vesturland", "56%", "Norðurland", "86%", "Austurland", "25%", "Suðurland", "36%"]
  expect tab.count(css("polygon.newer:nth-of-type(-n + 2), polygon.older:nth-of-type(n + 3)")) == 4
}

test "a year in a gap has no shares, so the map opens after it" {
  tab = open_tab("/")
  tab.click("ek → eg")

  // The last region's gap ends in 1456.
  expect tab.value("Year on the map") == "1457"
  tab.type("Year on the map", "1425")
  expect tab.texts(css(".spread-map .figure")) == ["?", "?", "?", "?"]
}

test "playing runs from the first year to the last, unless the slider is moved" {
  tab = open_tab("/")
  tab.click("Play")
  wait(10s)
  expect tab.value("Year on the map") == "1589"
  tab.click("Play")
  wait(1s)
  expect tab.value("Year on the map") == "1230"
  tab.type("Year on the map", "1400")
  wait(1s)
  expect tab.value("Year on the map") == "1400" and tab.is_visible("Play")
}

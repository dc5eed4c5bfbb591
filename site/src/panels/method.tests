import test_tabs { css, open_tab }

with test_tabs

test "counting naively gives the naive curve, and says that it can be swayed" {
  tab = open_tab("/")
  expect tab.count(css(".lede .badge")) == 0
  expect tab.attribute(css("#plot .share"), "d") != tab.attribute(css("#plot .naive"), "d")
  tab.click("Each quotation")
  tab.click("Date by composition")
  expect tab.attribute(css("#plot .share"), "d") == tab.attribute(css("#plot .naive"), "d")
  expect tab.texts(css("#turning .figure, #survival .figure")) == ["1257", "It’s fragile"]
  expect tab.texts(css(".lede .badge"))
    == ["A prolific writer can sway this", "Late copies can sway this"]
}

test "dating late copies by the copy stretches the chart to take them in" {
  tab = open_tab("/")
  tab.click("Date by the copy")
  expect tab.texts(css("#years-shown")) == ["1180–1799"]
  expect tab.attribute(css(".dots .newer.set_aside"), "d") == ""
}

test "no smoothing can put a date in a gap" {
  tab = open_tab("/")
  tab.click("ek → eg")
  medium = tab.attribute(css("#plot .share"), "d")
  tab.click(each("±15 years", "±50 years"))
  expect tab.attribute(css("#plot .share"), "d") != medium
  expect tab.texts(css("#turning .figure")) == ["Not dated"]
}

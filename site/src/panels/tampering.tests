import test_tabs { BrowserTab, css, open_tab }
import ../rules/helpers { turning_in }
import ./pasting { as_sheet, tab_with }

with test_tabs

fn drawn(tab: BrowserTab, part: Str) -> Text? { tab.attribute(css("#plot {part}"), "d") }

test "neither duplicates nor forgeries move the curve or any finding, but both move the naive count" {
  tab = open_tab("/")
  (share, band, naive) = (drawn(tab, ".share"), drawn(tab, ".band"), drawn(tab, ".naive"))
  findings = tab.texts(css(".findings dd"))
  tab.click(each("Duplicate the busiest writer", "Forge 200 late copies"))
  expect drawn(tab, ".share") == share and drawn(tab, ".band") == band
  expect tab.texts(css(".findings dd")) == findings
  expect drawn(tab, ".naive") != naive and tab.texts(css("#naive-date del")) == ["1257"]
  expect tab.texts(css("#careful-date, #outcome")) == ["1379", "The curve hasn’t moved at all."]
  expect tab.texts(css(".lede .badge")) == ["After 1 experiment"]
}

test "with a vote for each quotation, duplicates do move the curve" {
  tab = open_tab("/")
  tab.click("Each quotation")
  tab.click("Duplicate the busiest writer")
  expect tab.texts(css("#outcome")) == ["The curve has changed."]
}

test "the curves for comparison follow the scholar's settings" {
  set_time_limit(120s)
  tab = open_tab("/")
  tab.click("±50 years")
  tab.click("Date by composition")
  tab.click("Duplicate the busiest writer")
  expect tab.texts(css("#outcome")) == ["The curve hasn’t moved at all."]

  // These are the naive count's own settings.
  tab.click("Each quotation")
  expect drawn(tab, ".naive") is not none and drawn(tab, ".naive") == drawn(tab, ".share")
}

test "burning the turning years takes the date away, until that's undone" {
  tab = open_tab("/")
  tab.click("Burn the turning years")
  expect tab.texts(css(".tried li")) == ["Burned 1359–1399"]
  expect tab.texts(css("#turning .figure, #careful-date")) == ["Not dated", "1379 no date"]
  expect tab.count(css("#plot .gap")) == 1 and tab.is_disabled("Burn the turning years")
  tab.click("Duplicate the busiest writer")
  tab.click("Undo experiment 1")
  expect tab.texts(css(".tried li")) == ["Duplicated Bergur ábóti Sölvason"]
  expect tab.texts(css("#turning .figure")) == ["1379"]
}

test "experiments stay with their study" {
  tab = open_tab("/")
  tab.click("Forge 200 late copies")
  tab.click("maðr → maður")
  expect tab.count(css(".tried li")) == 1
  tab.click("ek → eg")
  expect tab.count(css(".tried li")) == 0
}

test "duplicating stops before the page would have too many quotations" {
  set_time_limit(120s)

  // Five doublings take the abbot's 220 to 7,040, and a sixth would pass 10,000.
  tab = open_tab("/")
  for _ in 0..5 { tab.click("Duplicate the busiest writer") }
  expect tab.is_disabled("Duplicate the busiest writer")
  expect tab.texts(css("#outcome")) == ["The curve hasn’t moved at all."]
}

test "undoing a fire doesn't let later duplicates take the page past its limit" {
  busy = "\nek,Jón,North,1350".repeat(2) + "\neg,Jón,North,1410".repeat(1_998)
  tab = tab_with(as_sheet(turning_in(1400, years: "1350-1449")) + busy)
  tab.click("Burn the turning years")
  for _ in 0..3 { tab.click("Duplicate the busiest writer") }
  tab.click("Undo experiment 1")
  expect tab.has_text(css("#in-view"), " of 8,100 ")
  expect tab.texts(css(".tried li"))
    == ["Duplicated Jón", "Duplicated Jón", "Duplicated Jón (skipped: too many quotations)"]
}

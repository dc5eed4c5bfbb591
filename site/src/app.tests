import test_tabs { css, open_tab }
import ./panels/pasting { findings, tab_with }

with test_tabs

test "the page opens on the first study, with its turning point marked" {
  tab = open_tab("/")
  expect tab.texts(css("#plot .turning")) == ["1379"]
  expect tab.count(css("#plot .gap")) == 0

  // The middle of 1379 is 199.5 years into the 410 that are shown.
  expect tab.attribute(css("#plot .turning"), "style") == "left: 48.66%;"
}

test "the second study has a gap, and no turning point is marked in it" {
  tab = open_tab("/")
  tab.click("ek → eg")
  expect tab.texts(css("#plot .gap")) == ["Gap, 1401–1447"]
  expect tab.count(css("#plot .turning")) == 0

  // It's 47 years long, and starts 171 years into the 390 that are shown.
  expect tab.attribute(css("#plot .gap"), "style") == "left: 43.85%; width: 12.05%;"
}

test "the first study's findings are all dated" {
  tab = open_tab("/")
  expect tab.texts(css(".headline")) == ["maður overtook maðr around 1379."]
  expect tab.texts(css("#turning dd")) == ["1379", "The band allows 1350 to 1426."]
  expect tab.texts(css("#duration dd")) == ["111 years", "From 20% (1330) to 80% (1441)."]
  expect tab.texts(css("#lead dd"))
    == ["Norðurland", "It turned 37 years before the next, though that’s within the uncertainty."]
  expect tab.texts(css("#survival dd"))
    == ["It survives", "No finding rests on any one of 287 writers."]
}

test "the second study's turning point is declined" {
  tab = open_tab("/")
  tab.click("ek → eg")
  expect tab.texts(css(".headline")) == ["eg overtook ek, but the evidence can’t say when."]
  expect tab.texts(css("#turning dd"))
    == ["Not dated", "It falls in a gap in the evidence, 1401–1447."]
  expect tab.texts(css("#duration .figure")) == ["142 years"]
  expect tab.texts(css("#lead dd"))
    == ["No clear leader", "No region can be shown to have turned first."]
}

test "the third study names the writer on whom its lead rests" {
  tab = open_tab("/")
  tab.click("vér → við")
  expect tab.texts(css("#survival dd"))
    == ["It’s fragile", "Leaving out Ari Hákonarson changes the leading region."]
}

test "a sample says that it's invented" {
  tab = open_tab("/")
  expect tab.texts(css(".about strong")) == ["Invented quotations."]
}

test "the page fits a phone, with a quotation open" {
  tab = open_tab("/")
  tab.resize(360, 740)
  tab.set_frame_rate(5)
  tab.click(css("#quotations tbody tr:first-child button"))
  expect not tab.overflows_horizontally(css("html"))
  card = tab.bounding_box(css("#quotation"))
  expect card.width <= 360.0 and card.height <= 740.0
}

test "clicking about at random breaks nothing" {
  set_time_limit(5m)
  tab = open_tab("/")
  tab.set_frame_rate(2)
  tab.run_random_steps(60)
}

test "the explanation and the dialog both give the limit on anonymous scribes" {
  tab = open_tab("/")
  tab.click("Use your own")
  for part in [".explanation", ".sheet-rules"] {
    expect tab.has_text(css(part), "anonymous scribe of two manuscripts has two votes.")
  }
}

const readme: Str = embed "../../README.md"

test "the README's sheet can be pasted as shown, and gives what the README says" {
  tab = tab_with(readme.split_text("```").list()[1].trim_prefix("csv\n"))
  headline = tab.texts(css(".headline"))[0]
  expect headline == "eg overtook ek around 1401." and readme.contains("\n> {headline}\n")
  expect findings(tab)[1] == "The band is too wide to rule out any year."
  expect findings(tab)[4] == "No clear leader"
  expect findings(tab)[6..]
    == ["It’s fragile", "Leaving out any of 4 writers changes the duration."]
}

import test_tabs { BrowserTab, css, open_tab, wait }
import ../panels/pasting { as_download, as_sheet, tab_with }
import ../rules/helpers { crowd, crowded, turning_in }
import ../rules/quotation { Quotation }

with test_tabs

fn years_shown(tab: BrowserTab) -> Text { tab.texts(css("#years-shown")).join("") }

test "the buttons zoom in and out about the middle" {
  set_time_limit(120s)
  tab = open_tab("/")
  expect years_shown(tab) == "1180–1589" and tab.is_disabled("Zoom out")
  tab.click("Zoom in")
  expect years_shown(tab) == "1282–1487"
  expect tab.value("First year shown") == "1282"
  tab.click("Zoom out")
  expect years_shown(tab) == "1180–1589"
  for _ in 0..7 { tab.click("Zoom in") }
  expect years_shown(tab) == "1383–1386" and tab.is_disabled("Zoom in")
}

test "the slider and the keys move the view" {
  tab = open_tab("/")
  tab.type("First year shown", "1300")
  tab.type("Last year shown", "1399")
  expect years_shown(tab) == "1300–1399"
  tab.press_in(css("#plot"), "right")
  expect years_shown(tab) == "1310–1409"
  tab.press_in(css("#plot"), "0")
  expect years_shown(tab) == "1180–1589"
}

test "zooming in to read goes to the turning point, and back" {
  tab = open_tab("/")
  tab.set_frame_rate(5)
  tab.click("Zoom in to read")
  wait(2s)
  expect years_shown(tab) == "1374–1384"
  tab.click("Show all the years")
  wait(2s)
  expect years_shown(tab) == "1180–1589"
}

test "opening another study stops a glide, and shows all of its years" {
  set_time_limit(120s)
  tab = open_tab("/")
  tab.set_frame_rate(5)
  tab.click("Zoom in to read")
  wait(400ms)
  tab.click("ek → eg")
  wait(2s)
  expect tab.is_disabled("Zoom out")
}

test "dragging moves the years with the pointer, until it's let go" {
  tab = open_tab("/")
  tab.type("First year shown", "1300")
  tab.type("Last year shown", "1399")
  width = tab.bounding_box(css("#plot")).width
  tab.point_at(css("#plot"), width * 0.7, 30.0)
  tab.pointer_down()
  tab.point_at(css("#plot"), width * 0.495, 30.0)
  tab.pointer_up()
  tab.point_at(css("#plot"), width * 0.59, 30.0)
  expect years_shown(tab) == "1320–1420"
  expect tab.texts(css(".readout")) == ["1379: 50% (band 32% to 69%)"]
}

test "any year's share and band can be read without a pointer" {
  tab = open_tab("/")
  tab.type("Share in the year", "1379")
  expect tab.texts(css("#year-reading")) == ["1379: 50% (band 32% to 69%)"]
  tab.click("ek → eg")
  tab.type("Share in the year", "1420")
  expect tab.texts(css("#year-reading")) == ["1420: too little evidence"]
}

fn dot_count(tab: BrowserTab, kind: Str) -> Int {
  path = tab.attribute(css(".dots {kind}"), "d") else panic("there's a path for each kind")
  path.bytes.count(it => it == 'M')
}

fn all_dots(tab: BrowserTab) -> Int {
  weights = ["set_aside", "slight", "middling", "heavy"]
  weights.sum(it => dot_count(tab, ".older.{it}") + dot_count(tab, ".newer.{it}"))
}

test "every quotation is drawn once" {
  tab = open_tab("/")
  expect all_dots(tab) == 1509
  expect dot_count(tab, ".newer.slight") == 220
}

test "the curve resolves into words, and then into sentences" {
  tab = open_tab("/")
  expect tab.count(css(".label")) == 0
  tab.type("First year shown", "1350")
  tab.type("Last year shown", "1409")
  wait(100ms)
  expect Set.of(tab.texts(css(".label.word"))) == Set.of<Text>(["maðr", "maður"])
  tab.type("Last year shown", "1355")
  sentences = tab.texts(css(".label.sentence"))
  expect sentences.size == all_dots(tab) and sentences.size > 0
  expect sentences.all(it => it.contains(" mað") and it.ends_with("."))
}

test "clicking a sentence opens that quotation, but dragging from it doesn't" {
  set_time_limit(120s)
  tab = open_tab("/")
  tab.set_frame_rate(5)
  tab.click("Zoom in to read")
  wait(2s)
  label = css(".label", text: "Þá gekk maðr á land, sem fyrr er ritað.")
  tab.point_at(label, 100.0, 8.0)
  tab.pointer_down()
  tab.point_at(label, 130.0, 8.0)
  tab.pointer_up()
  expect tab.count(css("#quotation")) == 0

  tab.click(label)
  expect tab.texts(css("#quotation :is(blockquote, p)"))
    == ["Þá gekk maðr á land, sem fyrr er ritað.", "Then a man went ashore, as is written above."]
  expect tab.count(css(".chosen-ring")) == 1
  tab.click("ek → eg")
  expect tab.count(css("#quotation, .chosen-ring")) == 0
}

test "where the turning point is in a gap, zooming in to read still finds quotations" {
  set_time_limit(120s)
  tab = open_tab("/")
  tab.click("ek → eg")
  tab.set_frame_rate(5)
  tab.click("Zoom in to read")
  wait(2s)
  expect tab.count(css(".label.sentence")) >= 10
}

const sentence = "Þá reið hann til þings."

fn tab_zoomed_in_on(quotations: [Quotation]) -> BrowserTab {
  tab = tab_with(as_download(quotations.map(it => Quotation { ..it, text: sentence })))
  tab.resize(1360, 900)
  tab.set_frame_rate(5)
  tab.click("Zoom in to read")
  wait(2s)
  tab
}

test "where no quotation is drawn at the turning point, zooming in to read goes to the nearest" {
  set_time_limit(120s)
  quarters = crowd(20, :older, "1350-1374")
    + crowd(20, :older, "1375-1399")
    + crowd(20, :newer, "1400-1424")
    + crowd(20, :newer, "1425-1449")
  centuries = crowd(40, :older, "1300-1399") + crowd(40, :newer, "1400-1499")
  circa = crowd(200, :older, "1380-1400") + crowd(200, :newer, "1400-1420")
  (quotations, years) =
    each((quarters, "1407–1417"), (centuries, "1444–1454"), (circa, "1405–1415"))
  tab = tab_zoomed_in_on(quotations)
  expect tab.texts(css(".label.sentence")).has(sentence)
  expect years_shown(tab) == years
}

test "zooming in to read stays at the turning point if quotations are drawn there, however many" {
  set_time_limit(120s)
  plain = turning_in(1400)
  both = crowded(25, :older, "1390-1409") + crowded(25, :newer, "1390-1409")
  tab = tab_zoomed_in_on(each(plain, plain + both))
  expect years_shown(tab) == "1395–1405"
  expect tab.texts(css(".label.sentence")).has(sentence)
}

test "clicking a dot opens its quotation, and clicking bare chart closes it" {
  set_time_limit(120s)
  tab = open_tab("/")
  tab.click("ek → eg")
  path = tab.attribute(css(".dots .newer.heavy"), "d") else ""
  (x, y) = path.split('M').list()[20].trim_suffix("h0").cut(',')
  box = tab.bounding_box(css("#plot"))
  tab.point_at(
    css("#plot"),
    box.width * (x.to_float() else 0.0) / 100.0,
    box.height * (y?.to_float() else 0.0) / 100.0,
  )
  tab.pointer_down()
  tab.pointer_up()
  expect tab.texts(css("#quotation b")) == ["eg"]
  expect tab.attribute(css(".chosen-ring"), "style")?.contains("left: {x.to_float() else 0.0}%")
    == true

  // The middle of the chart is in the gap.
  wait(1s)
  tab.click(css("#plot"))
  expect tab.count(css("#quotation")) == 0
}

test "a double click zooms in threefold" {
  tab = open_tab("/")
  tab.double_click(css("#plot"))
  expect years_shown(tab) == "1316–1453"
}

test "a pinch zooms in by as much as the fingers spread" {
  tab = open_tab("/")

  // The fingers move one at a time, which also drags the view, so it needs room on both sides.
  tab.click("Zoom in")
  plot = css("#plot")
  middle = tab.bounding_box(plot).width / 2.0
  tab.finger_down(plot, middle - 50.0, 100.0)
  tab.finger_down(plot, middle + 50.0, 100.0, finger: 2)
  tab.finger_move(plot, middle - 100.0, 100.0)
  tab.finger_move(plot, middle + 100.0, 100.0, finger: 2)
  tab.finger_up()
  tab.finger_up(finger: 2)
  expect years_shown(tab) == "1333–1436"
}

// A test can't hold Ctrl while it turns the wheel, so zooming that way isn't tried.
test "a sideways scroll moves the view, and a plain one is left to the page" {
  tab = open_tab("/")
  tab.click("Zoom in")
  tab.scroll_by(css("#plot"), 10.0, -100.0)
  expect years_shown(tab) == "1282–1487"

  // A tenth of the chart is 20.5 years.
  tab.scroll_by(css("#plot"), tab.bounding_box(css("#plot")).width * 0.101, 0.0)
  expect years_shown(tab) == "1303–1508"
}

test "the chart draws the share and the band that were worked out by hand" {
  tab = tab_with(as_sheet(turning_in(1400, years: "1350-1449")))

  // In 1400, halfway across, the share is 465/900 from 30 votes, and Wilson gives 34.64% to 68.32%.
  for chart in ["#plot", ".region"] {
    share = tab.attribute(css("{chart} .share"), "d") else ""
    expect share.starts_with("M1.50,100.00 ") and share.ends_with(" 98.50,0.00")
    expect share.contains(" 50.50,48.33 ")
    band = tab.attribute(css("{chart} .band"), "d") else ""
    expect band.contains(" 50.50,31.68 ") and band.contains(" 50.50,65.36 ")
  }
}

import test_tabs { BrowserTab, css, open_tab }
import ../rules/helpers { copied_in, crowd, crowded, quote, turning_in, yearly }
import ../rules/quotation { Quotation }
import ../studies/samples { Sample }
import ../studies/sheet { write_study }
import ../studies/study { Study }
import ./pasting { as_download, bring, findings, paste_sheet, plain_findings, tab_with }

with test_tabs

fn dates(tab: BrowserTab) -> List<Text> { tab.texts(css("#turning dd, #duration dd")) }

test "five times the writers after a change pull its date back by only four years" {
  tab = tab_with(as_download(yearly(:older, "1300-1399") + crowded(5, :newer, "1400-1499")))
  expect dates(tab)
    == ["1396", "The band allows 1391 to 1400.", "20 years", "From 20% (1386) to 80% (1406)."]
}

test "five times the writers before a change push its date on by only four years" {
  tab = tab_with(as_download(crowded(5, :older, "1300-1399") + yearly(:newer, "1400-1499")))
  expect dates(tab)
    == ["1404", "The band allows 1400 to 1409.", "20 years", "From 20% (1394) to 80% (1414)."]
}

test "a change in even evidence is dated in its own year" {
  tab = tab_with(as_download(turning_in(1400)))
  expect dates(tab)
    == ["1400", "The band allows 1394 to 1406.", "22 years", "From 20% (1389) to 80% (1411)."]
}

test "a region whose texts multiply doesn't take the lead from one that turned eight years before" {
  north = yearly(:older, "1300-1399") + crowded(5, :newer, "1400-1499")
  south = turning_in(1392, region: "South")
  tab = tab_with(as_download(north + south))
  expect tab.texts(css(".region h3, .region .turning")) == ["South", "1392", "North", "1396"]
  expect tab.texts(css("#lead dd"))
    == ["South", "It turned 4 years before the next, though that’s within the uncertainty."]
  expect tab.texts(css("#turning .figure")) == ["1395"]
}

test "a turning point in a gap before a crowded period isn't dated, and that survives" {
  tab = tab_with(as_download(crowded(2, :older, "1300-1399") + crowded(10, :newer, "1425-1499")))
  expect tab.texts(css("#turning dd"))
    == ["Not dated", "It falls in a gap in the evidence, 1400–1424."]
  expect tab.texts(css("#survival .figure")) == ["It survives"]
}

test "sagas that are dated only by their oldest manuscript aren't counted after it" {
  letters = List.filled_by(80, i => {
    quote("Writer {i}", if i < 40 { :older } else { :newer }, "{1200 + 5 * i}")
  })

  sagas = crowd(60, :older, "1300-1500").map(it => copied_in(it, "1320"))
  tab = tab_with(as_download(sagas + letters))
  expect dates(tab)[..3] == ["1398", "The band allows 1381 to 1415.", "22 years"]
}

test "with no curve there's no finding to test, and nothing says that one survives" {
  tab = tab_with(as_download([quote("Ari", :older, "1300"), quote("Björn", :newer, "1400")]))
  expect tab.attribute(css("#plot .share"), "d") == ""
  expect tab.texts(css("#survival dd")) == ["Untested", "There’s no finding to test yet."]
  expect tab.texts(css("#writers tbody td:nth-child(6)")) == ["Untested", "Untested"]
  expect not tab.screen().contains("survives")
}

test "a region's curve is tested, even if the country has none" {
  // In the country, each writer's vote is split between two centuries.
  north = crowd(3, :older, "1300")
  south = north.map(it => quote(it.writer, :newer, "1400", region: "South"))
  tab = tab_with(as_download(north + south))
  expect tab.attribute(css("#plot .share"), "d") == ""
  expect tab.texts(css("#survival .figure")) == ["It survives"]
  expect tab.texts(css("#writers tbody td:nth-child(6)")) == ["Stands", "Stands", "Stands"]
}

fn early_newer(region: Str) -> List<Quotation> {
  crowd(12, :newer, "1100-1199", region: region) + crowd(12, :newer, "1200-1299", region: region)
}

test "writers far from a change don't hide it, or stretch it" {
  set_time_limit(120s)
  quotations = each(
    turning_in(1400) + early_newer("North"),
    turning_in(1400) + crowd(2, :newer, "1225") + crowd(2, :newer, "1250"),
    turning_in(1400) + crowd(12, :older, "1700-1799") + crowd(12, :older, "1800-1899"),
    turning_in(1400, years: "1300-1479") + yearly(:older, "1480-1599"),
  )
  tab = tab_with(as_download(quotations))
  expect tab.texts(css(".headline")) == ["eg overtook ek around 1400."]
  expect findings(tab)[..7] == plain_findings[..7]
}

test "writers far from a change don't hand the lead to their region" {
  tab = tab_with(
    as_download(turning_in(1380) + turning_in(1440, region: "South") + early_newer("South"))
  )
  expect tab.texts(css(".findings .figure")) == ["1409", "66 years", "North", "It survives"]
  expect tab.texts(css("#lead dd"))[1] == "It turned 60 years before the next."
}

// Its curve falls to 33%, and rises again.
fn dipping(region: Str) -> List<Quotation> {
  yearly(:newer, "1200-1499", region: region) + crowded(2, :older, "1320-1379", region: region)
}

const both_ways = "The curve crosses half both ways."

test "a curve that rises to half, but is best split at an end, is mixed" {
  tab = tab_with(as_download(dipping("North")))
  expect tab.texts(css(".headline")) == ["The evidence for eg overtaking ek is mixed."]
  expect dates(tab)[..3] == ["Not dated", both_ways, "At least 189 years"]
  expect tab.texts(css(".region p")) == ["Not dated. {both_ways}"]
  expect tab.texts(css("#survival .figure")) == ["It survives"]
}

test "forgeries that are trusted make the first study mixed" {
  tab = open_tab("/")
  tab.click("Date by composition")
  tab.click("Forge 200 late copies")
  expect tab.texts(css(".headline")) == ["The evidence for maður overtaking maðr is mixed."]
}

test "a curve that rises to half and falls back for good is mixed, whoever is left out" {
  tab = tab_with(as_download(yearly(:older, "1300-1499") + crowded(2, :newer, "1350-1389")))
  expect tab.texts(css(".headline")) == ["The evidence for eg overtaking ek is mixed."]
  expect tab.texts(css("#spread-turning li span:not(.bar)"))
    == ["mixed, mostly older", "280 writers"]
}

fn turning_back_in(year: Int, region: Str) -> List<Quotation> {
  yearly(:newer, "1300-{year - 1}", region: region) + yearly(:older, "{year}-1499", region: region)
}

const no_leader: List<Text> = ["No clear leader", "No region can be shown to have turned first."]

test "no region leads where none turns" {
  tab = tab_with(
    as_download(yearly(:newer, "1300-1499") + yearly(:older, "1300-1499", region: "South"))
  )
  expect tab.texts(css("#lead dd")) == no_leader
}

test "no region leads where they all go over to the older form" {
  tab = tab_with(as_download(turning_back_in(1390, "North") + turning_back_in(1400, "South")))
  expect tab.texts(css("#lead dd")) == no_leader
  expect tab.texts(css(".headline")) == ["This evidence doesn’t show eg overtaking ek."]
}

test "a mixed region doesn't lead" {
  tab = tab_with(as_download(dipping("South") + turning_in(1380)))
  expect tab.texts(css("#lead dd")) == no_leader
  expect tab.texts(css(".region h3, .region p"))
    == ["South", "Not dated. {both_ways}", "North", "Turned in 1380. The band allows 1374 to 1386."]
}

test "a region that always had the newer form leads one that turns" {
  tab = tab_with(as_download(yearly(:newer, "1300-1499") + turning_in(1400, region: "South")))
  expect tab.texts(css("#lead dd")) == ["North", "It turned at least 99 years before the next."]
}

test "a change overnight turns in its own year under any smoothing, which sets how long it took" {
  (smoothing, band, length, ends) = each(
    ("±15 years", "1396 to 1404", "11 years", "From 20% (1394) to 80% (1405)."),
    ("±50 years", "1393 to 1407", "36 years", "From 20% (1382) to 80% (1418)."),
  )
  tab = tab_with(as_download(turning_in(1400)))
  tab.click(smoothing)
  expect dates(tab) == ["1400", "The band allows {band}.", length, ends]
}

test "a band can be open at either end, or at both" {
  rising_to_half = yearly(:older, "1300-1499") + yearly(:newer, "1400-1499")
  thin_before = crowd(2, :older, "1380")
    + crowd(2, :older, "1390")
    + yearly(:newer, "1400-1495").filter(it => it.composed.from % 5 == 0)
  thin_throughout = turning_in(1400, years: "1380-1420").filter(it => it.composed.from % 8 == 4)
  (quotations, year, band) = each(
    (rising_to_half, "1429", "The band allows any year from 1405 on."),
    (thin_before, "1396", "The band allows any year up to 1413."),
    (thin_throughout, "1400", "The band is too wide to rule out any year."),
  )
  expect dates(tab_with(as_download(quotations)))[..2] == [year, band]
}

test "writers far from a change don't hide that it's in a gap" {
  around_a_gap = turning_in(1400).filter(it => not (1385 <= it.composed.from <= 1419))
  tab = tab_with(as_download(around_a_gap + early_newer("North")))
  expect tab.texts(css(".headline")) == ["eg overtook ek, but the evidence can’t say when."]
  expect dates(tab)[1..3] == ["It falls in a gap in the evidence, 1384–1420.", "At most 37 years"]
  expect tab.texts(css("#survival .figure")) == ["It survives"]
}

test "a region leads a mixed one that passed half earlier, but fell back for good" {
  south =
    yearly(:older, "1300-1499", region: "South") + crowded(2, :newer, "1350-1389", region: "South")
  tab = tab_with(as_download(turning_in(1400) + south))
  expect tab.texts(css(".region h3, .region p"))
    == ["North", "Turned in 1400. The band allows 1394 to 1406.", "South", "Not dated. {both_ways}"]
  expect tab.texts(css("#lead dd")) == ["North", "It turned at least 99 years before the next."]
}

test "a mixed curve that starts high is “mostly newer”, whoever is left out" {
  tab = tab_with(as_download(dipping("South") + turning_in(1380)))
  expect tab.texts(css("#spread-turning li span:not(.bar)"))
    == ["mixed, mostly newer", "620 writers"]
}

test "a sheet with exactly two votes in every 25 years gets its curve and its date" {
  rows = List.filled_by(24, i => {
    from = 1225 + 75 * (i / 6)
    "{if from < 1375 { "ek" } else { "eg" }},Writer {i},Strandir,{from}-{from + 74}"
  })

  tab = tab_with("form,writer,region,composed\n{rows.join("\n")}")
  expect tab.texts(css(".headline")) == ["eg overtook ek around 1375."]
  expect tab.count(css("#plot .gap")) == 0

  // Without any of the twelve writers next to 1375, a gap opens there.
  expect tab.texts(css("#survival dd"))
    == ["It’s fragile", "Leaving out any of 12 writers changes the turning point and the duration."]
}

test "too few quotations get no curve, and no findings" {
  tab = open_tab("/")
  tab.click("Use your own")
  paste_sheet(tab, "form,writer,region,composed,copied\nek,Ari,N,1400,1700\neg,Ari,N,1500,1700")
  tab.click("eg newer")
  tab.click("Measure them")
  expect tab.texts(css(".findings .figure"))
    == ["Not dated", "Unknown", "No clear leader", "Untested"]
  expect tab.attribute(css("#plot .share"), "d") == ""
}

test "a sheet that's reordered, and has duplicates and late copies all through it, reads the same" {
  tab = open_tab("/")
  tab.click("vér → við")
  before = tab.texts(css(".findings dd, .region p, .spreads li"))
  study = Sample.we.study()
  padded = study.rows.reversed().flat_map(it => {
    forged = Quotation { ..copied_in(it, "2050"), form: :newer, spelling: study.newer }
    List.filled(if it.writer == "Ari Hákonarson" { 7 } else { 1 }, it) + [forged]
  })

  bring(tab, write_study(Study { ..study, rows: padded }))
  expect tab.count(css(".about strong")) == 0
  expect tab.texts(css(".findings dd, .region p, .spreads li")) == before
}

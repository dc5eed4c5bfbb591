fn years_of(typed: Str) -> Text { Date.read(typed)?.years.text() else "refused" }

test years_of {
  "c1350"        => "1340–1360"
  "CA. 1350"     => "1340–1360"
  "um 1350"      => "1340–1360"
  "c.\u{a0}1350" => "1340–1360"
  "c. 805"       => "800–815"
  "c. 2100"      => "2090–2100"
  "c. 1325-75"   => "1325–1375"
  "um 1325–1375" => "1325–1375"
  "c. 1350-50"   => "1350"
  "950-75"       => "950–975"
  "1301 – 09"    => "1301–1309"
  "9th century"  => "800–899"
  "11th century" => "1000–1099"
  "14TH Century" => "1300–1399"
  "14. ÖLD"      => "1300–1399"
  "21st century" => "2000–2099"
  "21. öld"      => "2000–2099"
}

test "each word for circa means the same, with or without the space" {
  expect years_of("{each("c", "c.", "ca", "ca.", "um")}{each("", " ")}1350") == "1340–1360"
}

test "a date in any form that the page doesn't know, or out of its range, is refused" {
  for typed in [
    "", "c.", "1390-10", "before 1350", "1300s", "c. 795", "c. 2101", "8th century", "22nd century",
    "22. öld", "21th century", "14st century", "14 öld", "14th", "1325-5", "1325-075", "1325-+5",
    "2100-01", "1325-50-75", "c. c. 1350", "um. 1350", "circa 1350", "1325-c. 1375", "1350?",
    "c. 14th century", "c. -1350", "9223372036854775807th century", "9223372036854775807-99",
  ] {
    expect (typed, years_of(typed)) == (typed, "refused")
  }
}

test "a date keeps its wording, unless it's just its years" (years: Span) {
  expect Date.read(years.text()) == Date { years }
  expect Date.read("Ca {years.text()}")?.wording == "Ca {years.text()}"
}

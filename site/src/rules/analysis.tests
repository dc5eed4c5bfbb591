import ./helpers { analysis_of, quote, turning_in }

test "a band is ahead only if it shares no year with another's" {
  // With 30 votes, the band leaves half at 67.9%, which the taper reaches in 1406, or 32.1%, which
  // it passes in 1394.
  north = turning_in(1400)
  expect analysis_of(north).country.plausible_years() == Bounds { low: 1394, high: 1406 }
  expect not analysis_of(north + turning_in(1412, region: "South")).is_band_ahead("North")
  expect analysis_of(north + turning_in(1413, region: "South")).is_band_ahead("North")
}

test "a region with no curve puts no lead in doubt" {
  stray = quote("Ari", :newer, "1200", region: "West")
  analysis = analysis_of(turning_in(1400) + turning_in(1440, region: "South") + [stray])
  expect analysis.findings().lead == :led("North", 40) and analysis.is_band_ahead("North")
}

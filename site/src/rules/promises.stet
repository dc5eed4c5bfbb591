// What the page promises about all that it measures. This module has only claims.
import ./analysis { Analysis, Region, Series }
import ./curve { Smoothing }
import ./ledger { counted }
import ./quotation { Quotation }
import ./repeats { is_repeated }
import ./votes { Method }

part proofs/promises

// With writers weighted equally, a writer's quotations can be there any number of times, anywhere.
pub proof fn duplicating_a_writer_changes_nothing(
  sheet: [Quotation],
  original: [Quotation],
  writer: Str,
  times: Int,
  method: Method,
  smoothing: Smoothing,
) {
  require is_repeated(sheet, original, writer, times), method.weighting == :by_writer

  claim Analysis(sheet, method, smoothing) == Analysis(original, method, smoothing)

  repeating_keeps_the_analysis(
    Analysis(sheet, method, smoothing),
    Analysis(original, method, smoothing),
    sheet,
    original,
    writer,
    times,
    method,
    smoothing,
  )
}

pub proof fn the_order_of_rows_changes_nothing(
  sheet: [Quotation],
  original: [Quotation],
  method: Method,
  smoothing: Smoothing,
) {
  require is_permutation(sheet, original)

  claim Analysis(sheet, method, smoothing) == Analysis(original, method, smoothing)

  repeating_keeps_the_analysis(
    Analysis(sheet, method, smoothing),
    Analysis(original, method, smoothing),
    sheet,
    original,
    "",
    1,
    method,
    smoothing,
  )
}

// While late copies are set aside, it doesn't matter how many there are, where they are in the
// sheet, or what they say. A region that has nothing else is listed, but has no curve.
pub proof fn late_copies_change_nothing(
  sheet: [Quotation],
  original: [Quotation],
  method: Method,
  smoothing: Smoothing,
) {
  require method.late_copies == :set_aside
  require is_permutation(
    sheet.filter(it => not it.is_late_copy()),
    original.filter(it => not it.is_late_copy()),
  )

  claim if Analysis(sheet, method, smoothing) returns after {
    if Analysis(original, method, smoothing) returns before {
      after.country == before.country
        and (every region in after.regions {
          before.regions.has(region) or region.series.curve.points.size == 0
        })
        and after.findings() == before.findings()
    }
  }

  if Analysis(sheet, method, smoothing) returns after {
    if Analysis(original, method, smoothing) returns before {
      uncounted_rows_change_nothing(after, before, sheet, original, method, smoothing)
    }
  }
}

// So whatever is claimed of a series holds for the country, and for each region by itself.
pub proof fn each_region_is_measured_alone(
  quotations: [Quotation],
  local: [Quotation],
  name: Str,
  method: Method,
  smoothing: Smoothing,
) {
  require local == quotations.filter(it => it.region == name)

  claim if Analysis(quotations, method, smoothing) returns whole {
    whole.country == Series(quotations, method, smoothing)
      and whole.regions.count(it => it.name == name) == min(local.size, 1)
      and every region in whole.regions {
        region.name != name or region.series == Series(local, method, smoothing)
      }
  }

  if Analysis(quotations, method, smoothing) returns whole {
    a_region_is_listed_once(whole.regions, quotations, name)
    if Series(quotations, method, smoothing) returns series {
      analysis.whole_series_agree(
        whole.country,
        series,
        quotations,
        quotations,
        "",
        1,
        method,
        smoothing,
      )
    }

    if Series(local, method, smoothing) returns series {
      prove every region in whole.regions {
        if region.name == name { region.series == series }
      } by {
        analysis.whole_series_agree(region.series, series, local, local, "", 1, method, smoothing)
      }
    }
  }
}

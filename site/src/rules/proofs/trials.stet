part of trials

spec fn go_together(series: Series, coverage: Coverage, analysis: Analysis) -> Bool {
  coverage.late_copies == analysis.method.late_copies
    and (every it in coverage.kept { it.is_counted(coverage.late_copies) })
    and series.ledger.is_count_of(coverage.kept, analysis.method)
    and series.measures(coverage.kept, analysis.method, analysis.smoothing)
}

spec fn can_be_tried(analysis: Analysis, country: Coverage, regions: [Coverage]) -> Bool {
  go_together(analysis.country, country, analysis)
    and analysis.regions.strictly_sorted((a, b) => a.name < b.name)
    and (every it in country.kept {
      it.region is none or any region in analysis.regions { region.name == it.region }
    })
    and regions.size == analysis.regions.size
    and every i, region in analysis.regions {
      regions[i].kept == from_region(country.kept, region.name)
        and go_together(region.series, regions[i], analysis)
    }
}

proof fn an_analysis_can_be_tried(
  measured: Analysis,
  quotations: [Quotation],
  country: Coverage,
  regions: [Coverage],
) {
  require measured.is_analysis_of(quotations, measured.method, measured.smoothing)
  require country.is_for(quotations, measured.method), regions.size == measured.regions.size
  require every i, coverage in regions {
    coverage.is_for(from_region(quotations, measured.regions[i].name), measured.method)
  }

  claim can_be_tried(measured, country, regions)

  prove every i, region in measured.regions {
    regions[i].kept == from_region(country.kept, region.name)
      and go_together(region.series, regions[i], measured)
  } by {
    analysis.counting_and_placing_commute(quotations, region.name, measured.method.late_copies)
  }
}

proof fn writers_and_regions_commute(kept: [Quotation], writer: Str, name: Str) {
  claim from_region(written_by(kept, writer), name) == written_by(from_region(kept, name), writer)
  claim from_region(all_but(kept, writer), name) == all_but(from_region(kept, name), writer)
}

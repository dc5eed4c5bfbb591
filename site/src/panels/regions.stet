// A small chart for each region, on the same years, with the earliest to turn at the top.
import ../chart/layers { Gaps, Share, TurningPoint, YearAxis }
import ../chart/lens
import ../desk
import ../rules/analysis { Region }
import ../wording

pub view Unplaced() {
  live count = desk.quotations.count(it => it.region is none)

  if @count == 0 { return }
  <p class="intro" id="unplaced">
    "{@count.with_noun("quotation is", "quotations are")} unplaced. "
    "Such a quotation counts for the country, and in no region."
  </p>
}

pub view RegionCharts() {
  if desk.analysis.regions.is_empty() { return }
  <div class="region-charts">
    for region in in_order_of_turning(desk.analysis.regions) {
      <div class="region" class.leader={desk.findings.lead.region() == region.name}>
        <div>
          <h3>{region.name}</h3>
          <p>{wording.regional_turning(region.series)}</p>
        </div>
        <div class="plot" aria-hidden="true">
          <Gaps series={region.series} viewport={lens.whole}/>
          <Share series={region.series} viewport={lens.whole}/>
          <TurningPoint series={region.series} viewport={lens.whole}/>
        </div>
      </div>
    }
    <div class="region"><span></span><YearAxis viewport={lens.whole}/></div>
  </div>
}

// A region that isn't dated goes by the latest that it can have turned.
fn in_order_of_turning(regions: [Region]) -> List<Region> {
  regions.sorted_by(it => it.series.turning.crossing.bounds().high else Int.max_value())
}

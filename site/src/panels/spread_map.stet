// A map of the newer form's share in one year, which can be played through the centuries.
import icons { Icon }
import ../chart/lens
import ../desk
import ../wording
import ./iceland { Quarter }

const years_a_step = 2

pub view SpreadMap() {
  var picked_year: Int? = none
  var is_playing = false
  live span = lens.whole.years()
  live year = (@picked_year else opening_year() else @span.from).clamp(@span.from, @span.to)

  // The map is no use for regions that aren't on it.
  live is_iceland = not desk.analysis.regions.is_empty()
    and desk.analysis.regions.all(region => Quarter.all.any(it => it.region == region.name))

  task play {
    run while @is_playing

    while @year < @span.to {
      await sleep(40ms)
      @picked_year = @year + years_a_step
    }

    @is_playing = false
  }

  fn toggle() {
    if not @is_playing and (@picked_year is none or @year == @span.to) { @picked_year = @span.from }
    @is_playing = not @is_playing
  }

  fn pick(year: Int) {
    @is_playing = false
    @picked_year = year
  }

  if not @is_iceland { return }
  <figure class="spread-map">
    <svg
      viewBox="0 0 {iceland.width} {iceland.height}"
      role="group"
      aria-label="The quarters of Iceland"
    >
      for quarter in Quarter.all { <Land quarter={quarter} year={@year}/> }
      for quarter in Quarter.all { <Name quarter={quarter} year={@year}/> }
    </svg>
    <div class="row">
      <button class="small" on.click={toggle()}>
        if @is_playing {
          <Icon name={icons.pause}/>"Pause"
        } else {
          <Icon name={icons.play}/>"Play"
        }
      </button>
      <input
        type="range"
        aria-label="Year on the map"
        min={@span.from}
        max={@span.to}
        value={@year}
        on.input={pick(value)}
      />
    </div>
    <figcaption>
      "The share of " <i lang="is">{desk.study.newer}</i> " in " <strong>"{@year}"</strong>
    </figcaption>
  </figure>
}

// The first year, from the turning point on, for which every region has a share to show.
fn opening_year() -> Int? {
  earliest = desk.findings.turning.crossing.bounds().low else 0
  regions = desk.analysis.regions
  points = desk.analysis.country.curve.points.filter(it => it.year >= earliest)
  full = points.first_where(point => regions.all(it => it.series.curve.at(point.year) is not none))
  (full else points.first())?.year
}

fn share_in(quarter: Quarter, year: Int) -> F64? {
  region = try desk.analysis.regions.first_where(it => it.name == quarter.region)
  region.series.curve.at(year)?.share()
}

// The land takes the color of whichever form is ahead, more strongly the further ahead it is.
view Land(quarter: Quarter, year: Int) {
  if share_in(quarter, year) is some(share) {
    <polygon
      class={if share < 0.5 { "older" } else { "newer" }}
      points={quarter.outline}
      style.--strength="{((share - 0.5).abs() * 120.0).round()}%"
    />
  } else {
    <polygon class="unknown" points={quarter.outline}/>
  }
}

view Name(quarter: Quarter, year: Int) {
  <g transform="translate({quarter.x} {quarter.y})">
    <text y="-6">{quarter.region}</text>
    <text y="16" class="figure">{share_in(quarter, year).map(wording.percent) else "?"}</text>
  </g>
}

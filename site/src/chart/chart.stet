// The main chart, with its legend, its axes and the controls that zoom it.
import icons { Icon }
import page
import widgets/range_slider { Range }
import ../desk
import ../rules/years { Year }
import ../wording
import ./dots
import ./layers { YearAxis }
import ./lens
import ./plot { Plot }
import ./reading { view_to_read }
import ./viewport { Viewport }

pub view Chart() {
  <figure class="chart">
    <Legend/>
    <div class="share-axis" aria-hidden="true">
      for percent in [100, 75, 50, 25, 0] { <span>"{percent}%"</span> }
    </div>
    <Plot/>
    <YearAxis viewport={lens.shown}/>
    <div class="zoom row">
      <YearSlider/>
      <output id="years-shown">{lens.years.text()}</output>
      <ZoomButtons/>
    </div>
    <YearReading/>
    <figcaption>
      "Each dot is a quotation, sized by its part of a vote. Click one to read it. Drag to move, and double-click, pinch or Ctrl-scroll to zoom."
    </figcaption>
  </figure>
}

view Legend() {
  <ul class="legend">
    <li class="key-share">
      <span>"Share of " <i lang="is">{desk.study.newer}</i> ", with 95% band"</span>
    </li>
    <li class="key-naive">"Naive count"</li>
    <li class="key-dot older"><i lang="is">{desk.study.older}</i></li>
    <li class="key-dot newer"><i lang="is">{desk.study.newer}</i></li>
    if desk.method.late_copies == :set_aside { <li class="key-ring">"Late copy, set aside"</li> }
  </ul>
}

view YearSlider() {
  var range = Range { low: lens.years.from, high: lens.years.to }

  task follow_the_chart {
    restart on lens.years

    @range = Range { low: lens.years.from, high: lens.years.to }
  }

  <range_slider.Slider
    aria-label="Years shown"
    low_label="First year shown"
    high_label="Last year shown"
    min={lens.whole.years().from}
    max={lens.whole.years().to}
    value={edit @range}
    on.input={lens.show(Viewport { from: F64(@range.low), to: F64(@range.high + 1) })}
  />
}

// What the readout shows under the pointer, for anyone who has none.
view YearReading() {
  var year: Year? = none

  <div class="year-reading row">
    <label>"Share in the year" <input inputmode="numeric" value={edit @year}/></label>
    <output id="year-reading">
      if @year is some(year) { {wording.reading(desk.analysis.country.curve, year)} }
    </output>
  </div>
}

view ZoomButtons() {
  <button
    class="icon small"
    aria-label="Zoom out"
    disabled={not lens.can_zoom_out}
    on.click={lens.zoom(0.5)}
  >
    <Icon name={icons.minus}/>
  </button>
  <button
    class="icon small"
    aria-label="Zoom in"
    disabled={not lens.can_zoom_in}
    on.click={lens.zoom(2.0)}
  >
    <Icon name={icons.plus}/>
  </button>
  <button
    class="primary small"
    on.click={if lens.can_zoom_out { lens.glide_to(lens.whole) } else { zoom_in_to_read() }}
  >
    if lens.can_zoom_out { "Show all the years" } else { "Zoom in to read" }
  </button>
}

fn zoom_in_to_read() {
  plot = page.rect("#plot") else panic("the chart is drawn above its buttons")
  lens.glide_to(view_to_read(dots.all_dots, place_to_read(), lens.whole, plot.width))
}

// With no turning point to go to, this goes to the median quotation, which can't be in an empty
// gap.
fn place_to_read() -> F64 {
  if desk.findings.turning.year() is some(year) { return F64(year) + 0.5 }
  dates =
    desk.quotations.map(it => it.date(desk.method.late_copies)).sorted_by(it => it.from + it.to)
  dates.get(dates.size / 2)?.middle() else lens.shown.year_at(50.0)
}

// The parts that the main chart and the regions' charts share. Each fills the nearest `.plot`.
import ../rules/analysis { Series }
import ../rules/quotation { Form }
import ./paths
import ./viewport { Viewport }

pub view Gaps(series: Series, viewport: Viewport, is_labeled: Bool = false) {
  for gap in series.curve.gaps() key gap.from {
    left = max(viewport.x(F64(gap.from)), 0.0)
    right = min(viewport.x(F64(gap.to + 1)), 100.0)
    if left >= right { continue }
    <div class="gap" style.left="{left.round_to(2)}%" style.width="{(right - left).round_to(2)}%">
      if is_labeled { <span>"Gap, " <small>{gap.text()}</small></span> }
    </div>
  }
}

pub view Share(series: Series, viewport: Viewport) {
  <svg viewBox="0 0 100 100" preserveAspectRatio="none" aria-hidden="true">
    for form in Form.all {
      <path class="area {form.name}" d={paths.area(series.curve, viewport, form)}/>
    }
    <path class="band" d={paths.band(series.curve, viewport)}/>
    <path class="half" d="M0,50 100,50"/>
    <path class="share" d={paths.line(series.curve, viewport)}/>
  </svg>
}

pub view TurningPoint(series: Series, viewport: Viewport) {
  year = series.turning.year() else return
  x = viewport.x_of_year(year)

  if 0.0 <= x <= 100.0 {
    <div class="turning" style.left="{x.round_to(2)}%"><span>"{year}"</span></div>
  }
}

pub view YearAxis(viewport: Viewport) {
  <div class="year-axis" aria-hidden="true">
    for year in viewport.ticks(8) {
      <span style.left="{viewport.x_of_year(year).round_to(2)}%">"{year}"</span>
    }
  </div>
}

// The main chart.
import ../desk
import ./layers { Gaps, Share, TurningPoint, YearAxis }
import ./paths
import ./viewport { Viewport }

pub view Chart() {
  live viewport = Viewport.around(desk.quotations, desk.method.late_copies)

  <figure class="chart">
    <Legend/>
    <div class="share-axis" aria-hidden="true">
      for percent in [100, 75, 50, 25, 0] { <span>"{percent}%"</span> }
    </div>
    <div class="plot" id="plot">
      <Gaps series={desk.analysis.country} viewport={@viewport} is_labeled={true}/>
      <Share series={desk.analysis.country} viewport={@viewport}/>
      <svg viewBox="0 0 100 100" preserveAspectRatio="none" aria-hidden="true">
        <path class="naive" d={paths.line(desk.naive.curve, @viewport)}/>
      </svg>
      <TurningPoint series={desk.analysis.country} viewport={@viewport}/>
    </div>
    <YearAxis viewport={@viewport}/>
  </figure>
}

view Legend() {
  <ul class="legend">
    <li class="key-share">
      <span>"Share of " <i lang="is">{desk.study.newer}</i> ", with its 95% band"</span>
    </li>
    <li class="key-naive">"Naive count"</li>
  </ul>
}

// The years that a chart shows. Charts are drawn in hundredths of their width and height.
import ../rules/quotation { LateCopies, Quotation, years_covered }
import ../rules/years { Span }

// The fewest years that can fill a chart.
pub const narrowest = 4.0

// How many years are shown on going in to read, unless the study is very short.
const reading_years = 10.0

pub data Viewport { from: F64, to: F64 }

// All the years that the quotations cover, out to whole decades.
pub fn Viewport.around(quotations: [Quotation], late_copies: LateCopies) -> Viewport {
  span = years_covered(quotations, late_copies) else Span { from: 1300, to: 1599 }
  Viewport { from: F64(span.from / 10 * 10), to: F64(span.to / 10 * 10 + 10) }
}

pub fn Viewport.width(self) -> F64 { @to - @from }

pub fn Viewport.x(self, year: F64) -> F64 { 100.0 * (year - @from) / @width() }

// A year is drawn as a strip, and this is its middle.
pub fn Viewport.x_of_year(self, year: Int) -> F64 { @x(F64(year) + 0.5) }

pub fn Viewport.year_at(self, x: F64) -> F64 { @from + @width() * x / 100.0 }

// Magnifies the view, and keeps the year at `x` where it is.
pub fn Viewport.zoomed(self, factor: F64, x: F64, whole: Viewport) -> Viewport {
  width = (@width() / max(factor, 0.000_1)).clamp(narrowest, whole.width())
  from = @year_at(x) - width * x / 100.0
  Viewport { from, to: from + width }.kept_within(whole)
}

// The part of this whole in which to read a year's quotations.
pub fn Viewport.close_up(self, year: F64) -> Viewport {
  width = min(reading_years, 0.4 * @width())
  Viewport { from: year - width / 2.0, to: year + width / 2.0 }.kept_within(self)
}

pub fn Viewport.dragged(self, dx: F64, whole: Viewport) -> Viewport {
  shift = @width() * dx / 100.0
  Viewport { from: @from - shift, to: @to - shift }.kept_within(whole)
}

pub fn Viewport.kept_within(self, whole: Viewport) -> Viewport {
  width = max(@width(), narrowest)
  if width >= whole.width() - 0.001 { return whole }
  from = @from.clamp(whole.from, whole.to - width)
  Viewport { from, to: from + width }
}

// A view on the way to `goal`. Its width changes by a steady factor, which looks like a steady
// zoom.
pub fn Viewport.toward(self, goal: Viewport, progress: F64) -> Viewport {
  width = @width() * (goal.width() / @width()).pow(progress)
  change = goal.width() - @width()
  way = if change.abs() < 0.01 { progress } else { (width - @width()) / change }
  from = @from + (goal.from - @from) * way
  Viewport { from, to: from + width }
}

// The years that are at least partly in view.
pub fn Viewport.years(self) -> Span {
  from = @from.floor().to_int_clamped(years.first_year, years.last_year)
  Span { from, to: (@to.ceil() - 1.0).to_int_clamped(from, years.last_year) }
}

// Round years for an axis, of which there are at most `most`.
pub fn Viewport.ticks(self, most: Int) -> List<Int> {
  step = [1, 2, 5, 10, 20, 50, 100, 200].first_where(it => @width() / F64(it) <= F64(most)) else 500
  var ticks = List<Int>()
  shown = @years()
  for year in shown.from..=shown.to {
    if year % step == 0 and 1.5 <= @x_of_year(year) <= 98.5 { ticks.push(year) }
  }

  ticks
}

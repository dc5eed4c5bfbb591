// The years that a chart shows. Charts are drawn in hundredths of their width and height.
import ../rules/quotation { LateCopies, Quotation, years_covered }
import ../rules/years { Span }

pub data Viewport { from: F64, to: F64 }

// All the years that the quotations cover, out to whole decades.
pub fn Viewport.around(quotations: [Quotation], late_copies: LateCopies) -> Viewport {
  span = years_covered(quotations, late_copies) else Span { from: 1300, to: 1599 }
  Viewport { from: F64(span.from / 10 * 10), to: F64(span.to / 10 * 10 + 10) }
}

pub fn Viewport.width(self) -> F64 { @to - @from }

pub fn Viewport.x(self, year: F64) -> F64 { 100.0 * (year - @from) / @width() }

// A year is drawn as a strip, and this is its middle.
pub fn Viewport.x_of_year(self, year: Int) -> F64 { @x(F64(year) + 0.5) }

// The years that are at least partly in view.
pub fn Viewport.years(self) -> Span {
  from = @from.floor().to_int_clamped(years.first_year, years.last_year)
  Span { from, to: (@to.ceil() - 1.0).to_int_clamped(from, years.last_year) }
}

// Round years for an axis, of which there are at most `most`.
pub fn Viewport.ticks(self, most: Int) -> List<Int> {
  step = [1, 2, 5, 10, 20, 50, 100, 200].first_where(it => @width() / F64(it) <= F64(most)) else 500
  var ticks = List<Int>()
  shown = @years()
  for year in shown.from..=shown.to {
    if year % step == 0 and 1.5 <= @x_of_year(year) <= 98.5 { ticks.push(year) }
  }

  ticks
}

expect Viewport { from: 1190.0, to: 1580.0 }.ticks(5) == [1200, 1300, 1400, 1500]
expect Viewport { from: 1400.2, to: 1403.9 }.ticks(8) == [1400, 1401, 1402, 1403]
expect Viewport { from: 1400.5, to: 1410.0 }.years() == Span { from: 1400, to: 1409 }

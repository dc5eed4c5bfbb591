// Turns a curve into SVG paths, with a separate piece for each stretch, so that none crosses a gap.
import ../rules/curve { Curve, Point }
import ../rules/quotation { Form }
import ../rules/years { Span }
import ./viewport { Viewport }

pub fn y(share: F64) -> F64 { 100.0 - 100.0 * share }

pub fn line(curve: Curve, viewport: Viewport) -> Text {
  pieces(curve, viewport).map(points => "M{vertices(points, viewport, it => it.share())}").join("")
}

pub fn band(curve: Curve, viewport: Viewport) -> Text {
  outlines = pieces(curve, viewport).map(points => {
    top = vertices(points, viewport, it => it.band().1)
    bottom = vertices(points.reversed(), viewport, it => it.band().0)
    "M{top} {bottom}Z"
  })

  outlines.join("")
}

// The newer form has the region under the curve, and the older has the one above it.
pub fn area(curve: Curve, viewport: Viewport, form: Form) -> Text {
  edge = if form == :newer { 0.0 } else { 1.0 }
  outlines = pieces(curve, viewport).map(points => {
    start = vertex(viewport, points[0].year, edge)
    end = vertex(viewport, points[points.size - 1].year, edge)
    "M{start} {vertices(points, viewport, it => it.share())} {end}Z"
  })

  outlines.join("")
}

// Each piece runs a year past the edges of the view, so that its line reaches them.
fn pieces(curve: Curve, viewport: Viewport) -> List<List<Point>> {
  shown = viewport.years()
  curve.stretches.filter_map(stretch => {
    part = try Span.of(max(stretch.from, shown.from - 1), min(stretch.to, shown.to + 1))
    curve.points_in(part).list()
  })
}

fn vertices(points: [Point], viewport: Viewport, share: fn(Point) -> F64) -> Text {
  points.map(it => vertex(viewport, it.year, share(it))).join(" ")
}

fn vertex(viewport: Viewport, year: Int, share: F64) -> Text {
  "{viewport.x_of_year(year).to_fixed(2)},{y(share).to_fixed(2)}"
}

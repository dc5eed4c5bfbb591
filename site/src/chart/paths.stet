// Turns a curve into SVG paths, with a separate piece for each stretch, so that none crosses a gap.
import ../rules/curve { Curve, Point }
import ../rules/quotation { Form }
import ../rules/years { Span }
import ./viewport { Viewport }

pub fn y(share: F64) -> F64 { 100.0 - 100.0 * share }

// A point of the curve, and how far across it's drawn.
data Node { x: F64, point: Point }

pub fn line(curve: Curve, viewport: Viewport) -> Text {
  pieces(curve, viewport).map(nodes => "M{vertices(nodes, it => it.share())}").join("")
}

pub fn band(curve: Curve, viewport: Viewport) -> Text {
  outlines = pieces(curve, viewport).map(nodes => {
    top = vertices(nodes, it => it.band().1)
    bottom = vertices(nodes.reversed(), it => it.band().0)
    "M{top} {bottom}Z"
  })

  outlines.join("")
}

// The newer form has the region under the curve, and the older has the one above it.
pub fn area(curve: Curve, viewport: Viewport, form: Form) -> Text {
  edge = if form == :newer { 0.0 } else { 1.0 }
  outlines = pieces(curve, viewport).map(nodes => {
    start = vertex(nodes[0].x, edge)
    end = vertex(nodes[nodes.size - 1].x, edge)
    "M{start} {vertices(nodes, it => it.share())} {end}Z"
  })

  outlines.join("")
}

// Each piece runs a year past the edges of the view, so that its line reaches them.
fn pieces(curve: Curve, viewport: Viewport) -> List<List<Node>> {
  shown = viewport.years()
  curve.stretches.filter_map(stretch => {
    part = try Span.of(max(stretch.from, shown.from - 1), min(stretch.to, shown.to + 1))
    placed(curve.points_in(part), viewport)
  })
}

// A path through one point would draw nothing, so a lone year is drawn from edge to edge.
fn placed(points: [Point], viewport: Viewport) -> List<Node> {
  if points is [point] {
    return [point.year, point.year + 1].map(edge => Node { x: viewport.x(F64(edge)), point })
  }

  points.map(point => Node { x: viewport.x_of_year(point.year), point })
}

fn vertices(nodes: [Node], share: fn(Point) -> F64) -> Text {
  nodes.map(it => vertex(it.x, share(it.point))).join(" ")
}

fn vertex(x: F64, share: F64) -> Text { "{x.to_fixed(2)},{y(share).to_fixed(2)}" }

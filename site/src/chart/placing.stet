// Where each quotation is drawn. Across, that's the middle of its date. Up and down, it's scattered
// on its form's side of the curve, and settles into a row as the scholar zooms in to read.
import random
import ../rules/curve { Curve }
import ../rules/quotation { Form, Quotation }
import ../rules/votes { Method }
import ./paths
import ./viewport { Viewport }

pub const row_count = 18
const reach_pixels = 14.0

// The dots in the top and bottom rows are at least this far apart, so that even the most crowded
// years have room for a few sentences.
const outer_row_years = 6.0

// Dots begin to settle into rows at a view this wide, and have settled at this part of that.
const scattered_years = 260.0
const settled_part = 0.42

// How much of a vote a quotation has.
pub type Weight = set_aside | slight | middling | heavy

// `index` is the quotation's position in its list.
pub data Dot { index: Int, form: Form, weight: Weight, year: F64, scattered_y: F64, row: Int = 0 }

// There's one for each quotation, in order of year.
pub fn placed_dots(quotations: [Quotation], method: Method, curve: Curve) -> List<Dot> {
  counted = quotations.filter(it => it.is_counted(method.late_copies)).group_by(it => it.writer)
  var all = List.filled_by(quotations.size, index => {
    quotation = quotations[index]
    var rng = random.stream(1, index)

    // Quotations with the same date are nudged apart, within their year.
    year = quotation.date(method.late_copies).middle() + 0.9 * (rng.float() - 0.5)
    Dot {
      index,
      form: quotation.form,
      weight: weight(quotation, method, counted.get(quotation.writer)?.size else 0),
      year,
      scattered_y: scatter(quotation.form, nearest_share(curve, year), rng.float()),
    }
  })

  all.sort_by(it => it.year.ordered_bits())
  assign_rows(edit all)
  all
}

fn weight(quotation: Quotation, method: Method, own_count: Int) -> Weight {
  if not quotation.is_counted(method.late_copies) { return :set_aside }
  if method.weighting == :by_quotation { return :middling }
  if own_count <= 3 { :heavy } else if own_count <= 12 { :middling } else { :slight }
}

fn nearest_share(curve: Curve, year: F64) -> F64 {
  next = curve.points.partition_point(it => F64(it.year) < year)
  (curve.points.get(next) else curve.points.last())?.share() else 0.5
}

// Even the rarer form is left a strip to be seen in.
fn scatter(form: Form, share: F64, fraction: F64) -> F64 {
  border = share.clamp(0.14, 0.86)
  (bottom, top) = if form == :newer { (0.015, border - 0.01) } else { (border + 0.01, 0.985) }
  paths.y(bottom + (top - bottom) * fraction)
}

// The older form gets the upper rows, as many as its part of the dots nearby. Each dot takes one
// of its form's rows that has long been free, which leaves the most room for labels.
fn assign_rows(edit all: List<Dot>) {
  var last_used = List.filled(row_count, -row_count)
  for i in 0..all.size {
    nearby = all[max(i - row_count, 0)..min(i + row_count, all.size)]
    border =
      (row_count * nearby.count(it => it.form == :older) / nearby.size).clamp(2, row_count - 2)
    (first, end) = if all[i].form == :older { (0, border) } else { (border, row_count) }
    rows = List.filled_by(end - first, n => first + n).filter(it => {
      0 < it < row_count - 1
        or last_used[it] < 0
        or all[i].year - all[last_used[it]].year >= outer_row_years
    })

    // Without the small shuffle, the dots would line up in stripes.
    row = rows.min_by(it => last_used[it] + (it * 7 + i * 3) % 5) else panic("each form has rows")
    all[i].row = row
    last_used[row] = i
  }
}

pub fn in_view(all: [Dot], viewport: Viewport) -> [Dot] {
  all[
    all.partition_point(it => it.year < viewport.from)..all.partition_point(
      it => it.year < viewport.to
    )
  ]
}

// `closeness` runs from 0, where the dots are scattered, to 1, where they're in rows.
pub data Camera { viewport: Viewport, closeness: F64 }

// However few years a study covers, a view of them all is left to the curve.
pub fn Camera.new(viewport: Viewport, whole: Viewport) -> Camera {
  part = viewport.width() / min(scattered_years, whole.width())
  Camera { viewport, closeness: ((1.0 - part) / (1.0 - settled_part)).clamp(0.0, 1.0) }
}

// The top and the bottom of the chart are left clear for the readout and the turning point.
pub fn Dot.position(self, camera: Camera) -> (F64, F64) {
  row_y = 7.0 + 85.0 * F64(@row) / F64(row_count - 1)
  (camera.viewport.x(@year), @scattered_y + (row_y - @scattered_y) * camera.closeness)
}

// The dot that a click at this pixel means, on a chart of this size.
pub fn nearest(shown: [Dot], camera: Camera, pixel: (F64, F64), size: (F64, F64)) -> Int? {
  var best: Int? = none, best_distance = reach_pixels
  for dot in shown {
    (x, y) = dot.position(camera)
    distance = (x * size.0 / 100.0 - pixel.0).hypot(y * size.1 / 100.0 - pixel.1)
    if distance < best_distance { (best, best_distance) = (dot.index, distance) }
  }

  best
}

// A path of lines with no length, whose round ends are drawn as dots.
pub fn dot_path(some_dots: [Dot], camera: Camera) -> Text {
  var path = ""
  for dot in some_dots {
    (x, y) = dot.position(camera)
    path.add("M{x.to_fixed(2)},{y.to_fixed(2)}h0")
  }

  path
}

import ../rules/curve { Curve }
import ../rules/helpers { Few, Offset, quote }
import ../rules/quotation { Form }
import ../rules/votes { Method }
import ./labels { labels }
import ./placing { Camera, in_view, placed_dots }

type Copies = Int where 1 <= it <= 60

// So many quotations of each of some dates in a row, which are single years or ranges.
data Run { form: Form, start: Offset, dates: Few, length: Few, copies: Copies }

// From the chart on a small phone to the one on a large screen.
type Pixels = Int where 290 <= it <= 1_000

test "however quotations are dated or crowded, the view has a sentence, and no further than it must" (
  first: Run,
  others: List<Run>,
  offset: Offset,
  pixels: Pixels,
) {
  quotations = ([first] + others[..min(others.size, 3)]).flat_map(run => {
    List.filled_by(run.copies * (run.dates + 1), i => {
      from = 1400 + run.start + i / run.copies
      quote("Ari", run.form, "{from}-{from + run.length * run.length}")
    })
  })

  all = placed_dots(quotations, Method {}, Curve { stretches: [], points: [] })
  whole = Viewport.around(quotations, :set_aside)
  year = (1400.5 + F64(offset)).clamp(whole.from + 0.5, whole.to - 0.5)
  (there, view) = (whole.close_up(year), view_to_read(all, year, whole, F64(pixels)))
  expect sentences(all, view, whole, pixels) > 0
  if sentences(all, there, whole, pixels) > 0 { expect view == there }
  if in_view(all, there).is_empty() {
    nearest = all.min_by(it => (it.year - year).abs().ordered_bits()) else panic("there's a dot")
    expect view.from <= nearest.year < view.to
  }
}

fn sentences(all: [Dot], view: Viewport, whole: Viewport, pixels: Int) -> Int {
  labels(in_view(all, view), Camera(view, whole), F64(pixels)).count(it => it.detail == :sentence)
}

// Where "Zoom in to read" ends.
import ./labels { labels }
import ./placing { Camera, Dot, in_view }
import ./viewport { Viewport }

// That's around `year` if there's a sentence to read there, or else around the nearest dots that
// have one.
pub fn view_to_read(all: [Dot], year: F64, whole: Viewport, pixels_wide: F64) -> Viewport {
  there = whole.close_up(year)
  if has_sentence(all, there, whole, pixels_wide) { return there }
  nearest_first = all.sorted_by(it => (it.year - year).abs().ordered_bits())
  for dot_year in Set.of(nearest_first.map(it => it.year.floor().to_int_clamped())) {
    // On a phone, a sentence only has room if its dot is off to one side.
    for shift in [0.0, 0.25, -0.25] {
      view = whole.close_up(F64(dot_year) + 0.5 + shift * there.width())
      if has_sentence(all, view, whole, pixels_wide) { return view }
    }
  }

  // There are no dots, or the chart is too narrow for any sentence.
  whole.close_up(nearest_first.first()?.year else year)
}

fn has_sentence(all: [Dot], view: Viewport, whole: Viewport, pixels_wide: F64) -> Bool {
  labels(in_view(all, view), Camera(view, whole), pixels_wide).any(it => it.detail == :sentence)
}

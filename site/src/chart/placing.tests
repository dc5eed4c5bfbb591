import ../rules/analysis { Series }
import ../rules/helpers { Sketch, copied_in, quote, sketched, yearly }

fn dots_of(quotations: [Quotation], method: Method = Method {}) -> List<Dot> {
  placed_dots(quotations, method, Series(quotations, method, :medium).curve)
}

test "each quotation has one dot, within its date" (sketches: List<Sketch>, method: Method) {
  quotations = sketched(sketches)
  all = dots_of(quotations, method: method)
  expect all.map(it => it.index).sorted() == List.filled_by(quotations.size, i => i)
  for dot in all {
    quotation = quotations[dot.index]
    expect quotation.date(method.late_copies).has(dot.year.floor().to_int_clamped())
    expect dot.form == quotation.form
    expect (dot.weight == :set_aside) == not quotation.is_counted(method.late_copies)
  }
}

test "a prolific writer's dots are slight, unless each quotation has a vote" {
  prolific = List.filled(13, quote("Jón", :newer, "1400"))
  quotations =
    prolific + [quote("Ari", :older, "1450"), copied_in(quote("Ari", :newer, "1460"), "1700")]
  expect dots_of(quotations)[12..].map(it => it.weight) == [:slight, :heavy, :set_aside]
  expect dots_of(quotations, method: Method { weighting: :by_quotation })[0].weight == :middling
}

test "the newer form is drawn below the older" {
  all = dots_of(yearly(:older, "1400-1449") + yearly(:newer, "1400-1449"))
  expect all.all(it => (it.scattered_y > 50.0) == (it.form == :newer))
}

test "a click picks the nearest dot, if one is within reach" {
  camera = Camera { viewport: Viewport { from: 1000.0, to: 2000.0 }, closeness: 0.0 }
  left = Dot { index: 7, form: :older, weight: :heavy, year: 1500.0, scattered_y: 25.0 }
  both = [left, Dot { ..left, index: 8, year: 1510.0 }]
  expect nearest(both, camera, (504.0, 103.0), (1000.0, 400.0)) == 7
  expect nearest(both, camera, (506.0, 103.0), (1000.0, 400.0)) == 8
  expect nearest(both, camera, (504.0, 120.0), (1000.0, 400.0)) is none
}

test "a study of a few years also starts as a curve, and resolves when zoomed" {
  whole = Viewport { from: 1400.0, to: 1420.0 }
  expect Camera(whole, whole).closeness == 0.0
  expect Camera(Viewport { from: 1400.0, to: 1408.0 }, whole).closeness == 1.0
}

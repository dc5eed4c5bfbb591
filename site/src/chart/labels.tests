import ./placing { in_view }
import ./viewport { Viewport }

const whole = Viewport { from: 1200.0, to: 1600.0 }

fn in_one_row(years: [F64]) -> List<Dot> {
  List.filled_by(years.size, index => Dot {
    index,
    form: :newer,
    weight: :heavy,
    year: years[index],
    scattered_y: 50.0,
  })
}

fn details(years: [F64], from: F64, to: F64) -> List<Detail> {
  labels(in_one_row(years), Camera(Viewport { from, to }, whole), 1000.0).map(it => it.detail)
}

test "dots become words, and then sentences" {
  years = [1400.0, 1403.0, 1406.0]
  expect details(years, 1200.0, 1600.0) == []
  expect details(years, 1400.0, 1500.0) == [:sentence]
  expect details(years, 1400.0, 1440.0) == [:word, :word, :sentence]
  expect details(years, 1400.0, 1410.0) == [:sentence, :sentence, :sentence]
}

test "a label stays in the chart, and covers no other label or dot" (offsets: List<u8>, width: u8) {
  viewport = Viewport { from: 1400.0, to: 1404.0 + F64(width) / 4.0 }
  shown = in_view(in_one_row(offsets.sorted().map(it => 1400.0 + F64(it) / 4.0)), viewport).list()
  var taken_until = 0.0
  for label in labels(shown, Camera(viewport, whole), 900.0) {
    (left, right) = (label.left() + 0.000_001, label.left() + label.width - 0.000_001)
    expect taken_until <= left and right <= 100.0
    expect not shown.any(it => left < viewport.x(it.year) < right)
    taken_until = right
  }
}

const whole = Viewport { from: 1200.0, to: 1600.0 }

expect Viewport { from: 1190.0, to: 1580.0 }.ticks(5) == [1200, 1300, 1400, 1500]
expect Viewport { from: 1400.2, to: 1403.9 }.ticks(8) == [1400, 1401, 1402, 1403]
expect Viewport { from: 1400.5, to: 1410.0 }.years() == Span { from: 1400, to: 1409 }

test "zooming keeps the year under the pointer in place" {
  expect whole.zoomed(4.0, 25.0, whole) == Viewport { from: 1275.0, to: 1375.0 }
}

type Gesture = zoom(tenths: u8, x: u8) | drag(dx: i8)

test "no gestures can lose the evidence, or zoom without end" (gestures: List<Gesture>) {
  var view = whole
  for gesture in gestures {
    view = match gesture {
      :zoom(tenths, x) => view.zoomed(F64(tenths) / 10.0, F64(x), whole)
      :drag(dx) => view.dragged(F64(dx), whole)
    }

    expect whole.from <= view.from and view.to <= whole.to + 0.000_001
    expect view.width() >= narrowest - 0.000_001
  }
}

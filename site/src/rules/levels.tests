import ./analysis { Series }
import ./curve { Smoothing }
import ./helpers { crowd }
import ./quotation { Quotation }
import ./votes { Method }
import ./years { Span }

type Copies = Int where 1 <= it <= 7

test "a share that's exactly a level in every year is at that level all along the curve" (
  dates: List<Span>,
  copies: Copies,
  method: Method,
  smoothing: Smoothing,
) {
  (level, older, newer) = each((20, 4, 1), (50, 1, 1), (80, 1, 4))

  // Each date gets just enough writers for a curve, which is where rounding counts for the most.
  writers =
    dates[..min(dates.size, 3)].flat_map(it => crowd(it.length() / 12 + 2, :older, it.text()))
  quotations = writers.flat_map(it => {
    List.filled(copies * older, it) + List.filled(copies * newer, Quotation { ..it, form: :newer })
  })

  for point in Series(quotations, method, smoothing).curve.points {
    expect excess(point, level) >= 0
    expect (100.0 * point.share()).is_near(F64(level), 0.000_5)
  }
}

import ./analysis { Analysis }
import ./curve { Smoothing }
import ./helpers { Sketch, analysis_of, copied_in, quote, sketched, span }
import ./quotation { LateCopies }
import ./votes { Method }

test "duplicating a writer, again and again, changes nothing in any region" (
  sketches: List<Sketch>,
  late_copies: LateCopies,
  smoothing: Smoothing,
) {
  quotations = sketched(sketches)
  writer = most_prolific(quotations) else return
  doubled = after_all(quotations, [:duplicate(writer), :duplicate(writer)]).quotations
  expect doubled.size == quotations.size + 3 * quotations.count(it => it.writer == writer)
  expect Analysis(doubled, Method { late_copies }, smoothing)
    == Analysis(quotations, Method { late_copies }, smoothing)
}

test "forged late copies change nothing in any region" (sketches: List<Sketch>, years: Span) {
  quotations = sketched(sketches) + [quote("Ari", :older, "1400")]
  forged = tampered(quotations, :forge(years, "eg"))
  expect forged.size == quotations.size + 200
  expect analysis_of(forged) == analysis_of(quotations)
}

test "a fire takes whatever was composed or copied in its years" {
  spared = quote("Ari", :older, "1380-1399")
  quotations = [spared, quote("Ari", :older, "1380-1400"), copied_in(spared, "1440")]
  expect tampered(quotations, :burn(span("1400-1440"))) == [spared]
}

test "a fire spares a quotation whose other date rules its years out" {
  saga = quote("Ari", :older, "1300-1500")
  (early, vague) = (copied_in(saga, "1320"), copied_in(saga, "1200-1400"))
  expect tampered([early], :burn(span("1321-1360"))) == [early]
  expect tampered([vague], :burn(span("1260-1299"))) == [vague]
  expect tampered([early, vague], :burn(span(each("1260-1300", "1320-1360")))) == []
}

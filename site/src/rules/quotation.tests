import ./helpers { copied_in, quote, span }

test "a copy is late once it may be more than fifty years after the composition" {
  saga = quote("Ari", :newer, "1300-1320")
  expect not copied_in(saga, "1340-1350").is_late_copy()
  expect copied_in(saga, "1340-1351").is_late_copy()
}

test "an original isn't late, however loosely it's dated" {
  expect not quote("Ari", :newer, "1300-1500").is_late_copy()
}

test "only a late copy is set aside or dated by its copying" {
  prompt = copied_in(quote("Ari", :newer, "1300"), "1310")
  expect prompt.is_counted(:set_aside) and prompt.date(:by_copy) == span("1300")

  late = copied_in(prompt, "1650")
  expect not late.is_counted(:set_aside)
  expect late.is_counted(:by_composition) and late.date(:by_composition) == span("1300")
  expect late.is_counted(:by_copy) and late.date(:by_copy) == span("1650")
}

import ./helpers { a_hair_over_two_votes, a_hair_under_two_votes, crowd }

// The first years of the runs that hold two votes.
fn sound_starts(quotations: [Quotation]) -> List<Int> {
  thin = thin_runs(quotations, :set_aside)
  List.filled_by(start_count, i => first_start + i).filter(start => not thin[start - first_start])
}

fn years(from: Int, to: Int) -> List<Int> { List.filled_by(to - from + 1, i => from + i) }

test "six thirds of a vote are two votes, and five aren't" {
  expect sound_starts(crowd(6, :older, "1225-1299")) == years(1225, 1275)
  expect sound_starts(crowd(5, :older, "1225-1299")) == []
}

test "the least bit decides whether there are two votes" {
  expect sound_starts(a_hair_under_two_votes()) == years(876, 900)
  expect sound_starts(a_hair_over_two_votes()) == years(876, 900) + years(1376, 1400)
}

test "the first and the last year are in the census" {
  expect sound_starts(crowd(2, :older, "800") + crowd(2, :newer, "2100"))
    == years(776, 800) + years(2076, 2100)
  expect sound_starts([]) == []
}

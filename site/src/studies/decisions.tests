import ./marking { marked }
import ./sheet { read_sheet }

// The mark that "e." gets, in a sheet that has this under its "counts as".
fn mark_with(cell: Str, decisions: [Decision]) -> Mark? {
  sheet = read_sheet("form,writer,region,composed,counts as\ne.,Ari,N,1400,{cell}\nek,Ari,N,1400,")
  marked(sheet, decisions)[0].mark
}

const overruling: List<Decision> = [Decision { word: "e.", mark: :newer, written: :neither }]

test "a decision overrules the sheet's mark only while that stays as it was" {
  (cell, mark) = each(("neither", Mark.newer), ("", Mark.newer), ("older", Mark.older))
  expect mark_with(cell, overruling) == mark
}

test "a sheet that's brought in whole has its own marks, and a decision only fills a blank" {
  (cell, mark) = each(("neither", Mark.neither), ("", Mark.newer), ("older", Mark.older))
  expect mark_with(cell, overruling_nothing(overruling)) == mark
}

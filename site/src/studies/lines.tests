type Piece = word | comma | quote | doubled_quote | space | lf | crlf | cr | cr_crlf

table text_of(piece: Piece) -> Str {
  :word          => "ek"
  :comma         => ","
  :quote         => "\""
  :doubled_quote => "\"\""
  :space         => " "
  :lf            => "\n"
  :crlf          => "\r\n"
  :cr            => "\r"
  :cr_crlf       => "\r\r\n"
}

// A study that's kept may have been accepted by the strict reader, which stops at the first fault.
test "well-formed CSV has the rows that a strict reader finds, and no fault" (
  has_byte_order_mark: Bool,
  pieces: List<Piece>,
) {
  text = "{if has_byte_order_mark { "\u{feff}" } else { "" }}{pieces.map(it => "{text_of(it)}").join("")}"
  rows = csv.rows(csv.repair(text, ','), ',') catch _ { return }
  expect read_lines(text, 10_000).map(it => it.cells)
    == rows.filter(row => not row.all(it => it.is_blank()))
}

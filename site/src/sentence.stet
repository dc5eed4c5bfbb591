// A quotation's text, with the word under study picked out.
import unicode
import ./desk
import ./rules/quotation { Quotation }
import ./studies/names { name_key, spelling_key }

pub view Sentence(quotation: Quotation) {
  (before, word, after) = split_at_word(quotation.text, quotation.spelling)

  <span lang="is">{before}<b class={desk.study.mark(quotation).name}>{word}</b>{after}</span>
}

// A quotation with no text is just its word. Only a whole word counts, since "ek" is also in
// "tekur". An abbreviation's point is part of its word. The text may have "ſem" for "sem", but
// that's only picked out if "sem" itself isn't there.
fn split_at_word(text: Str, word: Str) -> (Text, Text, Text) {
  if text.is_blank() { return ("", word, "") }
  split_by(spelling_key, text, word) else split_by(name_key, text, word) else (text, "", "")
}

fn split_by(key_of: fn(Str) -> Text, text: Str, word: Str) -> (Text, Text, Text)? {
  (letters, point) = unicode.split_prefix_where(word, unicode.is_word_char)
  var rest = text
  while not rest.is_empty() {
    (_, from_word) = unicode.split_prefix_where(rest, c => not unicode.is_word_char(c))
    (found, after) = unicode.split_prefix_where(from_word, unicode.is_word_char)
    if key_of(found) == key_of(letters) and after.strip_prefix(point) is some(beyond) {
      return (text[..text.size - from_word.size], "{found}{point}", beyond)
    }

    rest = after
  }

  none
}

expect split_at_word("Það tekur ek, segir hann", "ek") == ("Það tekur ", "ek", ", segir hann")
expect split_at_word("„Ek fer“", "ek") == ("„", "Ek", " fer“")
expect split_at_word("Hann fer", "ek") == ("Hann fer", "", "")
expect split_at_word("Þá e fer E. heim", "e.") == ("Þá e fer ", "E.", " heim")
expect split_at_word("Þeir ſem sem fóru", "sem") == ("Þeir ſem ", "sem", " fóru")
expect split_at_word("Þeir ſem fóru", "sem") == ("Þeir ", "ſem", " fóru")
expect split_at_word("", "ek") == ("", "ek", "")

// What's written beside each dot. That depends only on the room in its row, so a dot becomes a
// word, and then a sentence, as the scholar zooms in.
import ./placing { Camera, Dot, row_count }

const word_pixels = 54.0
const shortest_sentence_pixels = 170.0
const full_sentence_pixels = 420.0

pub type Detail = word | sentence

// A label starts at its dot and runs right for `width`, or left if it's flipped.
pub data Label { key index: Int, x: F64, y: F64, width: F64, is_flipped: Bool, detail: Detail }

pub fn labels(shown: [Dot], camera: Camera, pixels_wide: F64) -> List<Label> {
  var all = List<Label>()
  if camera.closeness < 1.0 { return all }
  for row in 0..row_count {
    all.append(label_row(shown.filter(it => it.row == row), camera, 100.0 / pixels_wide))
  }

  all
}

fn label_row(row: [Dot], camera: Camera, pixel: F64) -> List<Label> {
  var placed = List<Label>(), taken_until = 0.0
  full_width = full_sentence_pixels * pixel
  for i, dot in row {
    (x, y) = dot.position(camera)
    room_left = x - taken_until
    room_right = (row.get(i + 1).map(next => camera.viewport.x(next.year)) else 100.0) - x
    is_flipped =
      room_right < full_width and room_left > max(room_right, shortest_sentence_pixels * pixel)
    room = if is_flipped { room_left } else { room_right }
    taken_until = x
    if room < word_pixels * pixel { continue }

    detail: Detail = if room < shortest_sentence_pixels * pixel { :word } else { :sentence }
    width = min(room, full_width)
    placed.push(Label { index: dot.index, x, y, width, is_flipped, detail })
    if not is_flipped { taken_until = x + width }
  }

  placed
}

pub fn Label.left(self) -> F64 {
  if @is_flipped { @x - @width } else { @x }
}

// Where "Zoom in to read" ends.
import ./marks { Mark }
import ./viewport { Viewport }

pub fn view_to_read(all: [Mark], year: F64, whole: Viewport, pixels_wide: F64) -> Viewport {
  whole.close_up(year)
}

// Which years the scholar is looking at.
import extra/gestures { Motion }
import ../desk
import ./placing { Camera }
import ./viewport { Viewport }

const glide_ms = 900.0

var zoomed: Viewport? = none

pub live whole = Viewport.around(desk.quotations, desk.method.late_copies)
pub live shown = @zoomed?.kept_within(@whole) else @whole
pub live camera = Camera(@shown, @whole)
pub live years = @shown.years()
pub live can_zoom_out = @shown != @whole
pub live can_zoom_in = @shown.width() > viewport.narrowest + 0.001

pub fn show(view: Viewport) {
  glide_to.stop()
  place(view)
}

pub fn show_all() { show(@whole) }

// A view of everything stays one when the evidence grows.
fn place(view: Viewport) {
  kept = view.kept_within(@whole)
  @zoomed = if kept == @whole { none } else { kept }
}

pub fn zoom(factor: F64, x: F64 = 50.0) { show(@shown.zoomed(factor, x, @whole)) }

pub fn follow(motion: Motion, pixels_wide: F64) {
  per_pixel = 100.0 / max(pixels_wide, 1.0)
  show(@shown.dragged(motion.dx * per_pixel, @whole))
  zoom(motion.scale, x: motion.x * per_pixel)
}

pub fn read_around(year: F64) { glide_to(@whole.close_up(year)) }

pub action glide_to(goal: Viewport) {
  restart if running

  if Window.matches_media("(prefers-reduced-motion: reduce)") { return place(goal) }
  origin = copy @shown
  began = await Window.next_frame()
  loop {
    time = ((await Window.next_frame()) - began) / glide_ms
    if time >= 1.0 { return place(goal) }
    place(origin.toward(goal, time * time * (3.0 - 2.0 * time)))
  }
}

// The main chart's drawing, and the gestures on it.
import extra/gestures
import ../desk
import ../wording
import ./dots { Chosen, Dots, Labels }
import ./layers { Gaps, Share, TurningPoint }
import ./lens
import ./placing
import ./paths

pub view Plot() {
  var pointers = gestures.Pointers.new()
  var taps = gestures.Taps.new()
  var pointer_x: F64? = none
  var pressed_label: Int? = none

  fn move(event: PointerEvent) {
    if @pointers.move(event) is some(motion) { lens.follow(motion, event.width) }
    @pointer_x = across(event)
  }

  fn lift(event: PointerEvent) {
    label = @pressed_label.take()
    if not @pointers.lift(event) { return }
    if @taps.is_double(event) { return lens.zoom(3.0, x: across(event)) }
    dot = placing.nearest(
      dots.shown_dots,
      lens.camera,
      (event.x, event.y),
      (event.width, event.height),
    )
    desk.choose(label else dot)
  }

  fn cancel(event: PointerEvent) {
    @pressed_label = none
    @pointers.cancel(event)
  }

  <div
    id="plot"
    class="plot"
    role="group"
    aria-label="Chart. Plus and minus zoom it, and the arrow keys move it."
    tabindex="0"
    style.--closeness={lens.camera.closeness.round_to(2)}
    on.pointerdown={if event.button == 0 { @pointers.press(event) }}
    on.pointermove={move(event)}
    on.pointerup={lift(event)}
    on.pointercancel={cancel(event)}
    on.pointerleave={@pointer_x = none}
    on.wheel={turn_wheel(event)}
    on.keydown={press_key(event)}
  >
    <Gaps series={desk.analysis.country} viewport={lens.shown} is_labeled={true}/>
    <Share series={desk.analysis.country} viewport={lens.shown}/>
    <svg viewBox="0 0 100 100" preserveAspectRatio="none" aria-hidden="true">
      <path class="naive" d={paths.line(desk.naive.curve, lens.shown)}/>
    </svg>
    <TurningPoint series={desk.analysis.country} viewport={lens.shown}/>
    <Chosen/>
    <Labels on.press={@pressed_label = value}/>
    <Dots/>
    if @pointer_x is some(x) and 0.0 <= x < 100.0 { <Readout x={x}/> }
  </div>
}

fn across(event: PointerEvent) -> F64 { 100.0 * event.x / max(event.width, 1.0) }

// A plain turn of the wheel is left to scroll the page.
fn turn_wheel(event: PointerEvent) {
  motion = gestures.wheel(event)
  if motion.scale == 1.0 and motion.dx.abs() <= motion.dy.abs() { return }
  event.prevent_default()
  lens.follow(motion, event.width)
}

fn press_key(event: KeyEvent) {
  motion = gestures.key(event, 100.0, 100.0) else return
  if motion.dy != 0.0 { return }
  event.prevent_default()
  lens.follow(motion, 100.0)
}

view Readout(x: F64) {
  year = lens.shown.year_at(x).floor().to_int_clamped()

  <div class="readout" class.flipped={x > 50.0} style.left="{x.round_to(2)}%">
    <p>{wording.reading(desk.analysis.country.curve, year)}</p>
  </div>
}

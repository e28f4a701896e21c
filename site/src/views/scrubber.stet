// The surface that lies over the traces, with the time axis and the playhead.
import extra/gestures { Motion }
import ../rules/sampling { last_instant, per_second }
import ../rules/wording { time_text }
import ../state/replay
import ./measure { Cursors }

var pointers = gestures.Pointers()

// A gesture that has begun to pan or zoom does so to its end, since Shift or one finger of a pinch
// is often let go a moment early.
var is_panning = false

pub fn percent(instant: Int) -> F64 { 100.0 * replay.viewport.fraction(instant) }

fn scrub_to(fraction: F64) { replay.seek(replay.viewport.instant_at(fraction)) }

fn press(event: PointerEvent) {
  if event.button != 0 { return }
  @pointers.press(event)
  @is_panning = event.shift or @pointers.count() > 1

  // A finger may be about to scroll or pinch, and a press with Shift to pan.
  if not event.touch and not event.shift { scrub_to(event.x / event.width) }
}

fn drag(event: PointerEvent) {
  motion = @pointers.move(event) else return
  if event.shift { @is_panning = true }
  if @is_panning { pan_and_zoom(motion, event.width) } else { scrub_to(motion.x / event.width) }
}

// A plain turn of the wheel is left to scroll the page.
fn turn_wheel(event: PointerEvent) {
  motion = gestures.wheel(event)
  if motion.scale == 1.0 and motion.dx.abs() <= motion.dy.abs() { return }
  event.prevent_default()
  pan_and_zoom(motion, event.width)
}

// Zooming comes first, since the whole record has no room to pan.
fn pan_and_zoom(motion: Motion, width: F64) {
  zoomed = replay.viewport.zoomed(motion.scale, (motion.x - motion.dx) / width)
  replay.set_viewport(zoomed.panned(-motion.dx / width))
}

// How many samples a key moves a marker by.
pub fn step_for(event: KeyEvent) -> Int? {
  if event.alt or event.ctrl or event.meta { return none }
  size = if event.shift { per_second } else { 1 }
  match event.key {
    "ArrowLeft" | "ArrowDown" => -size
    "ArrowRight" | "ArrowUp" => size
    "Home" => -last_instant
    "End" => last_instant
    else => none
  }
}

pub view Scrubber() {
  <div class="overlay">
    for second in replay.viewport.ticks() {
      <div class="tick" style.left="{percent(second * per_second)}%"><span>"{second} s"</span></div>
    }
    <div
      id="scrubber"
      role="slider"
      tabindex="0"
      aria-label="Time"
      aria-valuemin="0"
      aria-valuemax={last_instant}
      aria-valuenow={replay.now}
      aria-valuetext={time_text(replay.now)}
      on.pointerdown={press(event)}
      on.pointermove={drag(event)}
      on.pointerup={if @pointers.lift(event) { scrub_to(event.x / event.width) }}
      on.pointercancel={@pointers.cancel(event)}
      on.wheel={turn_wheel(event)}
      on.keydown={
        replay.seek(replay.now + (step_for(event) else return))
        event.prevent_default()
      }
    ></div>
    <Cursors/>
    if replay.viewport.shows(replay.now) {
      <div class="playhead" style.left="{percent(replay.now)}%"></div>
    }
  </div>
}

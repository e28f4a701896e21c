// The surface that lies over the traces, with the time axis and the playhead.
import extra/gestures { Motion }
import ../rules/sampling { last_instant, per_second }
import ../rules/wording { time_text }
import ../state/commands { step_for }
import ../state/replay
import ./measure { Cursors }

// A browser decides whether a finger is scrolling before it has gone this many pixels.
const scroll_slack = 16.0

var pointers = gestures.Pointers()

// A gesture that has begun to pan or zoom does so to its end, since Shift or one finger of a pinch
// is often let go a moment early.
var is_panning = false

// Where a lone finger or pen came down, for as long as the browser may yet take it for scrolling.
var undecided_from: (F64, F64)? = none

fn scrub_to(fraction: F64) { replay.seek(replay.viewport.instant_at(fraction)) }

fn press(event: PointerEvent) {
  if event.button != 0 { return }
  @pointers.press(event)
  @is_panning = event.shift or @pointers.count() > 1

  // A finger may be about to scroll or pinch, and a press with Shift to pan.
  may_scroll = (event.touch or event.pen) and @pointers.count() == 1
  @undecided_from = if may_scroll { (event.client_x, event.client_y) } else { none }
  if not may_scroll and not @is_panning { scrub_to(event.x / event.width) }
}

fn drag(event: PointerEvent) {
  motion = @pointers.move(event) else return
  if @undecided_from is some((x, y)) {
    if (event.client_x - x).abs() <= max(scroll_slack, (event.client_y - y).abs()) { return }
    @undecided_from = none
  }

  if event.shift { @is_panning = true }
  if @is_panning { pan_and_zoom(motion, event.width) } else { scrub_to(motion.x / event.width) }
}

// A finger that scrolls is canceled, so one that's lifted before it has gone far made a short drag.
fn lift(event: PointerEvent) {
  is_tap = @pointers.lift(event)
  is_short_drag =
    @undecided_from.take() is some((_, y)) and (event.client_y - y).abs() <= scroll_slack
  if is_tap or (is_short_drag and not @is_panning) { scrub_to(event.x / event.width) }
}

fn cancel(event: PointerEvent) {
  @pointers.cancel(event)
  @undecided_from = none
}

// A plain turn of the wheel is left to scroll the page.
fn turn_wheel(event: PointerEvent) {
  motion = gestures.wheel(event)
  if motion.scale == 1.0 and motion.dx.abs() <= motion.dy.abs() { return }
  event.prevent_default()
  pan_and_zoom(motion, event.width)
}

// Zooming comes first, since the whole record has no room to pan.
fn pan_and_zoom(motion: Motion, width: F64) {
  zoomed = replay.viewport.zoomed(motion.scale, (motion.x - motion.dx) / width)
  replay.set_viewport(zoomed.panned(-motion.dx / width))
}

pub view Scrubber() {
  <div class="overlay">
    for second in replay.viewport.ticks() {
      <div class="tick" style.left="{replay.viewport.percent(second * per_second)}%">
        <span>"{second} s"</span>
      </div>
    }
    <div
      id="scrubber"
      role="slider"
      tabindex="0"
      aria-label="Time"
      aria-valuemin="0"
      aria-valuemax={last_instant}
      aria-valuenow={replay.now}
      aria-valuetext={time_text(replay.now)}
      on.pointerdown={press(event)}
      on.pointermove={drag(event)}
      on.pointerup={lift(event)}
      on.pointercancel={cancel(event)}
      on.wheel={turn_wheel(event)}
      on.keydown={
        replay.seek(replay.now + (step_for(event) else return))
        event.prevent_default()
      }
    ></div>
    <Cursors/>
    if replay.viewport.shows(replay.now) {
      <div class="playhead" style.left="{replay.viewport.percent(replay.now)}%"></div>
    }
  </div>
}

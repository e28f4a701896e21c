// The surface that lies over the traces, with the time axis and the playhead.
import extra/gestures { Motion }
import ../rules/gesture { Gesture, Request }
import ../rules/sampling { last_instant, per_second }
import ../rules/wording { time_text }
import ../state/commands { step_for }
import ../state/replay
import ./measure { Cursors }

var gesture = Gesture()

fn carry_out(request: Request, width: F64) {
  match request {
    :nothing => {}
    :scrub(fraction) => replay.seek(replay.viewport.instant_at(fraction))
    :pan_and_zoom(motion) => pan_and_zoom(motion, width)
  }
}

// A plain turn of the wheel is left to scroll the page.
fn turn_wheel(event: PointerEvent) {
  motion = gestures.wheel(event)
  if motion.scale == 1.0 and motion.dx.abs() <= motion.dy.abs() { return }
  event.prevent_default()
  pan_and_zoom(motion, event.width)
}

// Zooming comes first, since the whole record has no room to pan.
fn pan_and_zoom(motion: Motion, width: F64) {
  zoomed = replay.viewport.zoomed(motion.scale, (motion.x - motion.dx) / width)
  replay.set_viewport(zoomed.panned(-motion.dx / width))
}

pub view Scrubber() {
  <div class="overlay">
    for second in replay.viewport.ticks() {
      <div class="tick" style.left="{replay.viewport.percent(second * per_second)}%">
        <span>"{second} s"</span>
      </div>
    }
    <div
      id="scrubber"
      role="slider"
      tabindex="0"
      aria-label="Time"
      aria-valuemin="0"
      aria-valuemax={last_instant}
      aria-valuenow={replay.now}
      aria-valuetext={time_text(replay.now)}
      on.pointerdown={carry_out(@gesture.press(event), event.width)}
      on.pointermove={carry_out(@gesture.move(event), event.width)}
      on.pointerup={carry_out(@gesture.lift(event), event.width)}
      on.pointercancel={@gesture.cancel(event)}
      on.wheel={turn_wheel(event)}
      on.keydown={
        replay.seek(replay.now + (step_for(event) else return))
        event.prevent_default()
      }
    ></div>
    <Cursors/>
    if replay.viewport.shows(replay.now) {
      <div class="playhead" style.left="{replay.viewport.percent(replay.now)}%"></div>
    }
  </div>
}

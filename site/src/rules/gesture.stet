// Tells what the pointers on the traces are asking for.
//
//   A mouse                     scrubs from the moment that it's pressed.
//   A finger or a pen           is undecided, since the browser may take it for scrolling. It
//                               scrubs once it has gone far enough sideways, or when it's lifted
//                               close to where it landed. A scroll cancels it.
//   Shift, or a second pointer  pans and zooms in place of scrubbing, though a tap still scrubs.
import extra/gestures { Motion }

// A browser decides whether a finger is scrolling before it has gone this many pixels.
const scroll_slack = 16.0

// What the page should do about one event. `scrub` has a fraction of the way across the traces.
pub type Request = nothing | scrub(fraction: F64) | pan_and_zoom(Motion)

// Where a lone finger or pen came down in the window, and whether Shift was held then.
data Landing { x: F64, y: F64, has_shift: Bool }

// Each press sets this afresh. A gesture that has begun to pan does so to its end, since Shift or
// one finger of a pinch is often let go a moment early.
type Phase = undecided(Landing) | scrubbing | panning

pub type Gesture { pointers: gestures.Pointers, phase: Phase }

pub fn Gesture.new() -> Gesture { Gesture { pointers: gestures.Pointers(), phase: :scrubbing } }

pub fn Gesture.press(edit self, event: PointerEvent) -> Request {
  if event.button != 0 { return :nothing }
  @pointers.press(event)
  @phase = if @pointers.count() > 1 {
    :panning
  } else if event.touch or event.pen {
    :undecided(Landing { x: event.client_x, y: event.client_y, has_shift: event.shift })
  } else if event.shift {
    :panning
  } else {
    :scrubbing
  }

  if @phase is :scrubbing { scrub_at(event) } else { :nothing }
}

pub fn Gesture.move(edit self, event: PointerEvent) -> Request {
  motion = @pointers.move(event) else return :nothing
  if @phase is :undecided(landing) and not landing.has_gone_sideways(event) { return :nothing }

  @phase = if event.shift { :panning } else { @phase.decided() }
  if @phase is :panning { :pan_and_zoom(motion) } else { :scrub(motion.x / event.width) }
}

pub fn Gesture.lift(edit self, event: PointerEvent) -> Request {
  is_tap = @pointers.lift(event)
  is_short_drag =
    @phase is :undecided(landing) and not landing.has_shift and landing.is_level(event)
  @phase = @phase.decided()
  if is_tap or is_short_drag { scrub_at(event) } else { :nothing }
}

pub fn Gesture.cancel(edit self, event: PointerEvent) {
  @pointers.cancel(event)
  @phase = @phase.decided()
}

fn scrub_at(event: PointerEvent) -> Request { :scrub(event.x / event.width) }

// The phase once there's no more waiting to see whether the page scrolls.
fn Phase.decided(self) -> Phase {
  :undecided(landing) = self else return self
  if landing.has_shift { :panning } else { :scrubbing }
}

// Whether the pointer is past the slack, and further sideways than up or down.
fn Landing.has_gone_sideways(self, event: PointerEvent) -> Bool {
  (event.client_x - @x).abs() > max(scroll_slack, (event.client_y - @y).abs())
}

// Whether the pointer is too little above or below to have been meant as a scroll.
fn Landing.is_level(self, event: PointerEvent) -> Bool {
  (event.client_y - @y).abs() <= scroll_slack
}

// A pointer on traces that are 1,000 px wide, at the window's top left corner.
fn mouse(x: F64, y: F64 = 100.0) -> PointerEvent {
  PointerEvent { x, y, client_x: x, client_y: y, width: 1000.0, height: 400.0 }
}

fn finger(x: F64, y: F64 = 100.0) -> PointerEvent { PointerEvent { ..mouse(x, y: y), touch: true } }

fn with_shift(event: PointerEvent) -> PointerEvent { PointerEvent { ..event, shift: true } }

test "a mouse scrubs from its press until it's let go, but only with its main button" {
  var gesture = Gesture()
  expect gesture.press(PointerEvent { ..mouse(500.0), button: 2 }) == :nothing
  expect gesture.move(mouse(600.0)) == :nothing
  expect gesture.press(mouse(500.0)) == :scrub(0.5)
  expect gesture.move(mouse(600.0, y: 300.0)) == :scrub(0.6)
  expect gesture.lift(mouse(600.0, y: 300.0)) == :nothing
  expect gesture.move(mouse(700.0)) == :nothing
}

test "a finger scrubs once it's over 16 px sideways, and further sideways than up or down" {
  var gesture = Gesture()
  expect gesture.press(finger(500.0)) == :nothing
  expect gesture.move(finger(516.0)) == :nothing
  expect gesture.move(finger(530.0, y: 130.0)) == :nothing
  expect gesture.move(finger(517.0)) == :scrub(0.517)
  expect gesture.move(finger(500.0, y: 300.0)) == :scrub(0.5)
}

test "an undecided finger scrubs when it's lifted within 16 px of where it landed" {
  (y, is_close) = each((116.0, true), (84.0, true), (117.0, false), (83.0, false))
  var gesture = Gesture()
  _ = gesture.press(finger(500.0))
  expect gesture.move(finger(510.0, y: y)) == :nothing
  expect gesture.lift(finger(510.0, y: y)) == if is_close { :scrub(0.51) } else { :nothing }
}

test "a finger that the browser takes for scrolling asks for nothing more" {
  var gesture = Gesture()
  _ = gesture.press(finger(500.0))
  gesture.cancel(finger(500.0))
  expect gesture.move(finger(600.0)) == :nothing and gesture.lift(finger(500.0)) == :nothing
}

test "Shift at the press or on the way makes the rest of a drag a pan" {
  start = each(mouse(500.0), finger(500.0))
  (middle, end) = (PointerEvent { ..start, x: 600.0, client_x: 600.0 }, mouse(700.0))
  is_at_press = each(true, false)
  var gesture = Gesture()
  _ = gesture.press(PointerEvent { ..start, shift: is_at_press })
  expect gesture.move(PointerEvent { ..middle, shift: not is_at_press }) is :pan_and_zoom(_)
  expect gesture.move(end) is :pan_and_zoom(_) and gesture.lift(end) == :nothing
}

test "with Shift, a finger's tap scrubs and its short drag doesn't" {
  (x, is_tap) = each((500.0, true), (515.0, false))
  var gesture = Gesture()
  _ = gesture.press(with_shift(finger(500.0)))
  expect gesture.move(finger(x)) == :nothing
  expect gesture.lift(finger(x)) == if is_tap { :scrub(0.5) } else { :nothing }
}

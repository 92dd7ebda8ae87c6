import shading { vec2 }

type Finger = Int where 1 <= it <= 2
type Event = down(Finger) | slide(Finger) | up(Finger) | cancel(Finger) | step

// Where each press began, for each time that the hand went from lifted to pressed.
fn strokes(seen: [Touch?]) -> List<Vec2> {
  var starts = List<Vec2>(), was_pressed = false
  for touch in seen {
    if touch is some(it) and it.is_pressed and not was_pressed { starts.push(it.at) }
    was_pressed = touch?.is_pressed == true
  }

  starts
}

test "however events fall between steps, each press is one stroke, which begins where it did" (
  events: List<Event>,
) {
  var pointer = Pointer(), seen = List<Touch?>(), pressed_at = List<Vec2>(), holder: Int? = none
  for k, event in events {
    at = vec2(F32(k), 0)
    match event {
      :down(finger) if holder == finger => {}  // It's down already.
      :down(finger) => {
        pointer.press(finger, at)
        if holder is none {
          holder = finger
          pressed_at.push(at)
        }
      }
      :slide(finger) => pointer.move(finger, at)
      :up(finger) | :cancel(finger) => {
        if event is :up(_) { pointer.release(finger, at) }
        pointer.leave(finger)
        if holder == finger { holder = none }
      }
      :step => seen.push(pointer.next())
    }
  }

  for _ in 0..=events.size { seen.push(pointer.next()) }
  expect strokes(seen) == pressed_at
  expect (pointer.next()?.is_pressed == true) == (holder is not none)
}

test "whatever came before, once the pointer is let go the steps see a lift, and then just new presses" (
  before: List<Event>,
  is_pressed_again: Bool,
) {
  var pointer = Pointer()
  for event in before {
    match event {
      :down(finger) => pointer.press(finger, vec2(0, 0))
      :slide(finger) => pointer.move(finger, vec2(0, 0))
      :up(finger) => pointer.release(finger, vec2(0, 0))
      :cancel(finger) => pointer.leave(finger)
      :step => _ = pointer.next()
    }
  }

  pointer.let_go()
  for finger in 1..=2 { pointer.move(finger, vec2(1, 0)) }
  if is_pressed_again { pointer.press(1, vec2(2, 0)) }
  expect pointer.next()?.is_pressed != true
  seen = [pointer.next(), pointer.next()]
  expect strokes(seen) == if is_pressed_again { [vec2(2, 0)] } else { [] }
}

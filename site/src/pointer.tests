import shading { vec2 }

type Finger = Int where 1 <= it <= 2
type Event = down(Finger) | slide(Finger) | up(Finger) | cancel(Finger) | step

// Where each press began, for each time that the hand went from lifted to pressed.
fn strokes(seen: [Touch?]) -> List<Vec2> {
  var starts = List<Vec2>(), was_pressed = false
  for touch in seen {
    if touch is some(it) and it.is_pressed and not was_pressed { starts.push(it.at) }
    was_pressed = touch?.is_pressed == true
  }

  starts
}

test "however events fall between steps, each press is one stroke, which begins where it did" (
  events: List<Event>,
) {
  var pointer = Pointer(), seen = List<Touch?>(), pressed_at = List<Vec2>(), holder: Int? = none
  for k, event in events {
    at = vec2(F32(k), 0)
    match event {
      :down(finger) if holder == finger => {}  // It's down already.
      :down(finger) => {
        pointer.press(finger, at)
        if holder is none {
          holder = finger
          pressed_at.push(at)
        }
      }
      :slide(finger) => pointer.move(finger, at)
      :up(finger) | :cancel(finger) => {
        if event is :up(_) { pointer.release(finger, at) }
        pointer.leave(finger)
        if holder == finger { holder = none }
      }
      :step => seen.push(pointer.next())
    }
  }

  for _ in 0..=events.size { seen.push(pointer.next()) }
  expect strokes(seen) == pressed_at
  expect (pointer.next()?.is_pressed == true) == (holder is not none)
}

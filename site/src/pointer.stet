// The mouse or the finger that works the griddle. Its events come at any time, and the kitchen
// looks at it once in each step.
import shading { Vec2, vec2 }

// `at` runs from (0, 0) to (1, 1) across the window.
pub data Touch { id: Int, at: Vec2, is_pressed: Bool }

pub type Pointer { latest: Touch? = none, has_new_press: Bool = false }

pub fn Pointer.new() -> Pointer { Pointer {} }

pub fn Pointer.press(edit self, id: Int, at: Vec2) {
  if @is_second_finger(id) { return }
  @has_new_press = true
  @latest = Touch { id, at, is_pressed: true }
}

pub fn Pointer.move(edit self, id: Int, at: Vec2) {
  if not @is_second_finger(id) { @latest = Touch { id, at, is_pressed: @is_pressed() } }
}

pub fn Pointer.release(edit self, id: Int, at: Vec2) {
  if not @is_second_finger(id) { @latest = Touch { id, at, is_pressed: false } }
}

pub fn Pointer.leave(edit self, id: Int) {
  if not @is_second_finger(id) { @latest = none }
}

// What the next step sees.
pub fn Pointer.next(edit self) -> Touch? {
  is_new = replace(edit @has_new_press, false)
  seen = @latest
    else return if is_new { Touch { id: 0, at: vec2(0.5, 2), is_pressed: true } } else { none }
  Touch { ..seen, is_pressed: seen.is_pressed or is_new }
}

pub fn Pointer.is_pressed(self) -> Bool { @latest?.is_pressed == true }

fn Pointer.is_second_finger(self, id: Int) -> Bool { @is_pressed() and @latest?.id != id }

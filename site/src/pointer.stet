// The mouse or the finger that works the griddle. Its events come at any time, and the kitchen
// looks at it once in each step.
import shading { Vec2 }

// `at` runs from (0, 0) to (1, 1) across the window.
pub data Touch { id: Int, at: Vec2, is_pressed: Bool }

// A tap or a lift can be over between two steps, so each waits in `unseen` for a step of its own.
pub type Pointer { latest: Touch? = none, unseen: List<Touch?> = [] }

pub fn Pointer.new() -> Pointer { Pointer {} }

pub fn Pointer.press(edit self, id: Int, at: Vec2) { @note(id, Touch { id, at, is_pressed: true }) }

pub fn Pointer.move(edit self, id: Int, at: Vec2) {
  @note(id, Touch { id, at, is_pressed: @is_pressed() })
}

pub fn Pointer.release(edit self, id: Int, at: Vec2) {
  @note(id, Touch { id, at, is_pressed: false })
}

pub fn Pointer.leave(edit self, id: Int) { @note(id, none) }

// What the next step sees.
pub fn Pointer.next(edit self) -> Touch? {
  if @unseen.is_empty() { @latest } else { @unseen.remove(0) }
}

// How many steps it will take to see every press and lift so far.
pub fn Pointer.steps_behind(self) -> Size { @unseen.size }

pub fn Pointer.forget_unseen(edit self) { @unseen.clear() }

// The next step sees a lift, and only a new press counts after it.
pub fn Pointer.let_go(edit self) {
  if edit @latest is some(touch) { touch.is_pressed = false }
  @unseen = [@latest]
}

pub fn Pointer.is_pressed(self) -> Bool { @latest?.is_pressed == true }

// While one finger is down, any other is ignored.
fn Pointer.note(edit self, id: Int, touch: Touch?) {
  if @is_pressed() and @latest?.id != id { return }
  if (touch?.is_pressed == true) != @is_pressed() { @unseen.push(touch) }
  @latest = touch
}

// The player's hand, which either the pointer or the keys have.
import browser
import shading { Vec2, vec2 }
import ./pointer { Pointer }
import ./rules/kitchen { Hand }
import ./rules/shift { Shift }
import ./scene/scene { Scene }
import ./steering { Steering, key_named }

var pointer = Pointer()

// The keys have the hand from when one is pressed on the griddle, until a click or a loss of focus.
var keys: Steering? = none

// What the next step sees.
pub fn next_hand(scene: Scene, shift: Shift) -> Hand {
  if edit @keys is some(steering) { return steering.next(shift) }
  touch = @pointer.next() else return Hand {}
  Hand { at: scene.place_at(touch.at), is_pressed: touch.is_pressed }
}

pub fn press(event: PointerEvent) {
  if event.button != 0 or @keys?.is_pressed() == true { return }
  @keys = none
  @pointer.press(event.id, point_of(event))
}

pub fn move(event: PointerEvent) { @pointer.move(event.id, point_of(event)) }

pub fn release(event: PointerEvent) { @pointer.release(event.id, point_of(event)) }

pub fn leave(event: PointerEvent) { @pointer.leave(event.id) }

fn point_of(event: PointerEvent) -> Vec2 {
  vec2(F32(event.x / max(event.width, 1.0)), F32(event.y / max(event.height, 1.0)))
}

pub fn hold_key(event: KeyEvent) {
  key = key_named(event.key) else return
  if event.ctrl or event.alt or event.meta or @pointer.is_pressed() { return }
  event.prevent_default()
  if event.repeat and key == :press { return }  // It may have been held since before the help.
  if @keys is none { @keys = Steering() }
  if edit @keys is some(steering) { steering.hold(key) }
}

pub fn let_go_of_key(event: KeyEvent) {
  key = key_named(event.key) else return
  if edit @keys is some(steering) { steering.let_go(key) }
}

// The hand goes back to the pointer.
pub fn forget_keys() { @keys = none }

// The hand lifts but keeps its place, and only a new press counts after that.
pub fn let_go() {
  @pointer.let_go()
  if edit @keys is some(steering) { steering.let_go_of_all() }
}

// How many steps it will take to see every tap so far.
pub fn steps_behind() -> Size { @pointer.steps_behind() }

pub fn forget_unseen_taps() { @pointer.forget_unseen() }

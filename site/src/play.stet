// The page's state, and the loop that steps the kitchen 60 times a second and draws it.
import browser
import gpu
import shading { Vec2, vec2 }
import storage
import ./orders { Orders }
import ./pace { Pace, step_seconds }
import ./pointer { Pointer }
import ./rules/burner { Flame }
import ./rules/cell { Side }
import ./rules/kitchen { Hand }
import ./rules/readout { Readout }
import ./rules/shift { Order, Shift }
import ./scene/scene { Scene }
import ./sizzle
import ./steering { Steering, key_named }

pub var has_gpu: Bool? = none
pub var shown: Readout? = none
pub var flame = Flame.medium
pub var shows_heat = false
pub var shows_help = false
pub var side_up = Side.first
pub live best_score = @saved_best.value

live saved_best = storage.slot("best score", 0)
var screen: HTMLCanvasElement? = none
var pointer = Pointer()
var orders = Orders()
var undrawn_frame: F64? = none

// The keys have the hand from when one is pressed on the griddle, until a click or a loss of focus.
var keys: Steering? = none

pub fn draw_on(canvas: HTMLCanvasElement) { @screen = canvas }

// A knock waits for a tap that came just before it, since that says where the dab goes.
pub fn give(order: Order) {
  steps_to_wait = if order == :knock { @pointer.steps_behind() } else { 0 }
  @orders.add(order, steps_to_wait)
  if order == :new_ladle { Window.focus("griddle") }
}

pub fn set_flame(chosen: Flame) { @flame = chosen }

pub fn toggle_heat() { @shows_heat = not @shows_heat }

// The kitchen never hears of this, so it's only for looking. `step` undoes it before it can be
// drawn, unless the crepe is on the plate.
pub fn show_side(side: Side) { @side_up = side }

pub fn turn_over() {
  show_side(if @side_up == :first { :second } else { :first })
}

// The hand lets go here, since its real lift may come while the griddle can't hear it.
pub fn open_help() {
  @shows_help = true
  @pointer.let_go()
  if edit @keys is some(steering) { steering.let_go_of_all() }
}

pub fn close_help() { @shows_help = false }

pub fn press(event: PointerEvent) {
  if event.button != 0 or @keys?.is_pressed() == true { return }
  @keys = none
  @pointer.press(event.id, point_of(event))
}

pub fn move(event: PointerEvent) { @pointer.move(event.id, point_of(event)) }

pub fn release(event: PointerEvent) { @pointer.release(event.id, point_of(event)) }

pub fn leave(event: PointerEvent) { @pointer.leave(event.id) }

fn point_of(event: PointerEvent) -> Vec2 {
  vec2(F32(event.x / max(event.width, 1.0)), F32(event.y / max(event.height, 1.0)))
}

pub fn hold_key(event: KeyEvent) {
  key = key_named(event.key) else return
  if event.ctrl or event.alt or event.meta or @pointer.is_pressed() { return }
  event.prevent_default()
  if event.repeat and key == :press { return }  // It may have been held since before the help.
  if @keys is none { @keys = Steering() }
  if edit @keys is some(steering) { steering.hold(key) }
}

pub fn let_go_of_key(event: KeyEvent) {
  key = key_named(event.key) else return
  if edit @keys is some(steering) { steering.let_go(key) }
}

// A key that's let go somewhere else is never reported. The help only borrows the focus, so the
// hand keeps its place meanwhile.
pub fn let_go_of_keys() {
  if not @shows_help { @keys = none }
}

// A browser may take its GPU away, as after a long sleep, and then have none for a while.
task find_gpu {
  loop {
    @has_gpu = await gpu.start()
    if @has_gpu == true {
      await gpu.lost()
      @has_gpu = none
    }

    await sleep(2s)
  }
}

// With the frame's time in a var, `animate` can wait for a frame or the help, whichever is first.
task follow_frames {
  loop { @undrawn_frame = await Window.next_frame() }
}

task animate {
  run while @screen is some(canvas)

  var shift = Shift(), picture: Scene? = none
  var pace = Pace(await Window.next_frame())
  loop {
    showed_help = @shows_help
    await until @undrawn_frame is not none or @shows_help != showed_help
    if @undrawn_frame.take() is some(now) { pace.note_frame(now, is_paused: @shows_help) }

    // Only the scene is on the GPU, so without one the kitchen just waits.
    match_gpu(edit picture, canvas)
    if edit picture is some(scene) {
      while not @shows_help and pace.take_step() { step(edit shift, edit scene) }
      scene.draw(canvas, shift.kitchen)

      // The figures lag the kitchen a little. They catch up as the help opens, without waiting for
      // a frame, or they'd be seen to change behind it.
      if pace.take_readout(is_urgent: @shows_help != showed_help) { read_out(shift) }
    }
  }
}

// Drops the scene when the GPU goes, and builds another when it comes back.
fn match_gpu(edit picture: Scene?, canvas: HTMLCanvasElement) {
  if @has_gpu != true {
    picture = none
    @pointer.forget_unseen()  // There was no picture to press on.
  } else if picture is none {
    picture = Scene(canvas)
  }
}

fn read_out(shift: Shift) {
  readout = Readout.of(shift)
  sizzle.sustain(if @shows_help { 0 } else { readout.steaming.sqrt() })
  @shown = readout
}

fn step(edit shift: Shift, edit scene: Scene) {
  proved require not @shows_help

  for order in @orders.next() {
    verdict = shift.obey(order) else continue
    @saved_best.change((edit best) => best = max(best, verdict.score))
  }

  if not shift.kitchen.is_on_plate() { @side_up = :first }
  shift.set_flame(@flame)
  shift.step(players_hand(scene, shift))
  scene.shows_heat = @shows_heat
  scene.side_up = @side_up
  scene.follow(shift.kitchen, F32(step_seconds))
}

fn players_hand(scene: Scene, shift: Shift) -> Hand {
  if edit @keys is some(steering) { return steering.next(shift) }
  touch = @pointer.next() else return Hand {}
  Hand { at: scene.place_at(touch.at), is_pressed: touch.is_pressed }
}

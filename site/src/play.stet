// What the player has asked for, and the loop that steps the kitchen and draws it.
import browser
import ./best_score
import ./help
import ./input
import ./orders { Orders }
import ./pace { Pace, step_seconds }
import ./rules/burner { Flame }
import ./rules/cell { Side }
import ./rules/readout { Readout }
import ./rules/shift { Order, Shift }
import ./scene/scene { Scene }
import ./screen
import ./sizzle

pub var shown: Readout? = none
pub var flame = Flame.medium
pub var shows_heat = false
pub var side_up = Side.first

var orders = Orders()
var undrawn_frame: F64? = none

// A knock waits for a tap that came just before it, since that says where the dab goes.
pub fn give(order: Order) {
  steps_to_wait = if order == :knock { input.steps_behind() } else { 0 }
  @orders.add(order, steps_to_wait)
  if order == :new_ladle { Window.focus("griddle") }
}

pub fn set_flame(chosen: Flame) { @flame = chosen }

pub fn toggle_heat() { @shows_heat = not @shows_heat }

// The kitchen never hears of this, so it's only for looking. `step` undoes it before it can be
// drawn, unless the crepe is on the plate.
pub fn show_side(side: Side) { @side_up = side }

pub fn turn_over() {
  show_side(if @side_up == :first { :second } else { :first })
}

// With the frame's time in a var, `animate` can wait for a frame or the help, whichever is first.
task follow_frames {
  loop { @undrawn_frame = await Window.next_frame() }
}

task animate {
  run while screen.canvas is some(canvas)

  var shift = Shift(), picture: Scene? = none
  var pace = Pace(await Window.next_frame())
  loop {
    showed_help = help.is_open
    await until @undrawn_frame is not none or help.is_open != showed_help
    if @undrawn_frame.take() is some(now) { pace.note_frame(now, is_paused: help.is_open) }

    // Only the scene is on the GPU, so without one the kitchen just waits.
    match_gpu(edit picture, canvas)
    if edit picture is some(scene) {
      while not help.is_open and pace.take_step() { step(edit shift, edit scene) }
      scene.draw(canvas, shift.kitchen)

      // The figures lag the kitchen a little. They catch up as the help opens, without waiting for
      // a frame, or they'd be seen to change behind it.
      if pace.take_readout(is_urgent: help.is_open != showed_help) { read_out(shift) }
    }
  }
}

// Drops the scene when the GPU goes, and builds another when it comes back.
fn match_gpu(edit picture: Scene?, canvas: HTMLCanvasElement) {
  if screen.has_gpu != true {
    picture = none
    input.forget_unseen_taps()  // There was no picture to press on.
  } else if picture is none {
    picture = Scene(canvas)
  }
}

fn read_out(shift: Shift) {
  readout = Readout.of(shift)
  sizzle.sustain(if help.is_open { 0 } else { readout.steaming.sqrt() })
  @shown = readout
}

fn step(edit shift: Shift, edit scene: Scene) {
  proved require not help.is_open

  for order in @orders.next() {
    verdict = shift.obey(order) else continue
    best_score.record(verdict.score)
  }

  if not shift.kitchen.is_on_plate() { @side_up = :first }
  shift.set_flame(@flame)
  shift.step(input.next_hand(scene, shift))
  scene.shows_heat = @shows_heat
  scene.side_up = @side_up
  scene.follow(shift.kitchen, F32(step_seconds))
}

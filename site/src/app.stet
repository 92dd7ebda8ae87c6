// The page: the picture, the panels that lie over it, and the controls.
import browser
import widgets/shortcuts
import ./best_score
import ./controls { Toolbar }
import ./help
import ./input
import ./panels { Caption, HeatLegend, Ledger, VerdictCard }
import ./play
import ./rules/shift { Shift }
import ./screen
import ./sizzle { Speaker, WebAudio }

with Speaker = WebAudio {}

// So the kitchen stands still while the help is open, since `play.step` can't be called then.
claim never uses Shift.step except [play.step]
claim never uses Shift.obey except [play.step]
claim never uses Shift.set_flame except [play.step]

var listener = shortcuts.Listener()

view Page() {
  <main
    class="dark"
    on.keydown={
      if event.repeat { return }
      if @listener.press(event, controls.commands) is some(id) { controls.run(id) }
    }
  >
    <canvas
      id="griddle"
      role="application"
      tabindex="0"
      aria-label="A hot griddle, seen from above. Hold to pour the batter, and then drag in circles to spread it. Or hold Space, and steer with the arrow keys."
      on.mount={screen.draw_on(element)}
      on.pointerdown={input.press(event)}
      on.pointermove={input.move(event)}
      on.pointerup={input.release(event)}
      on.pointercancel={input.leave(event)}
      on.pointerleave={input.leave(event)}
      on.keydown={input.hold_key(event)}
      on.keyup={input.let_go_of_key(event)}
      // A key that's let go somewhere else is never reported. The help only borrows the focus, so
      // the hand keeps its place meanwhile.
      on.blur={if not help.is_open { input.forget_keys() }}
    ></canvas>
    <div class="clearing for-iron"></div>
    <div class="clearing for-crepe"></div>
    <header class="masthead">
      <h1>"One Ladle " <span>"of Batter"</span></h1>
      if play.shown is some(readout) {
        <Ledger
          tenths={readout.tenths}
          is_served={readout.stage == :served}
          can_knock={readout.can_knock}
          on.knock={play.give(:knock)}
        />
      }
      if play.shows_heat { <HeatLegend/> }
    </header>
    if screen.has_gpu == false {
      <p class="caption" role="alert">"This page needs WebGPU."</p>
    } else if play.shown is some(readout) {
      <Caption readout={readout}/>
      if readout.verdict is some(verdict) {
        <VerdictCard
          verdict={verdict}
          maker={readout.cook?.title else "Your crepe"}
          best_score={best_score.so_far}
          side_up={play.side_up}
          on.show={play.show_side(value)}
        />
      }
      <Toolbar readout={readout}/>
    }
  </main>
}

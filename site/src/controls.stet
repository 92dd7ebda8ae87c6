// The buttons along the bottom of the window, and their keys.
import icons { Icon }
import widgets/shortcuts { Command }
import widgets/tooltips
import ./help { Help }
import ./play
import ./rules/burner { Flame }
import ./rules/readout { Readout }
import ./sizzle

pub type Control = knock | flip_or_serve | turn_over | new_ladle | watch | heat | sound | help

pub const commands: List<Command<Control>> = [
  Command { id: Control.knock, label: "Knock the batter off the rake", keys: "k" },
  Command { id: Control.flip_or_serve, label: "Flip the crepe, or serve it", keys: "f" },
  Command { id: Control.turn_over, label: "Turn a served crepe over", keys: "t" },
  Command { id: Control.new_ladle, label: "Start with a new ladle", keys: "n" },
  Command { id: Control.watch, label: "Watch the next cook", keys: "w" },
  Command { id: Control.heat, label: "See the iron's heat", keys: "h" },
  Command { id: Control.sound, label: "Hear the sizzle", keys: "s" },
  Command { id: Control.help, label: "How to make a crepe", keys: "?" },
]

pub fn run(control: Control) {
  match control {
    :knock => play.give(:knock)
    :flip_or_serve => play.give(:flip_or_serve)
    :turn_over => play.turn_over()
    :new_ladle => play.give(:new_ladle)
    :watch => play.give(:watch)
    :heat => play.toggle_heat()
    :sound => sizzle.toggle()
    :help => help.open()
  }
}

pub view Toolbar(readout: Readout) {
  <footer class="toolbar">
    <div class="tray" role="group" aria-label="Flame">
      <Icon name={icons.flame}/>
      for flame in Flame.all {
        <button class="ghost" aria-pressed={play.flame == flame} on.click={play.set_flame(flame)}>
          {flame.label}
        </button>
      }
    </div>
    <MainButton readout={readout}/>
    <div class="tray">
      <Tool control={:new_ladle} icon={icons.rotate_ccw}/>
      <Tool control={:watch} icon={icons.chef_hat}/>
      <Tool control={:heat} icon={icons.thermometer} aria-pressed={play.shows_heat}/>
      <Tool control={:sound} icon={icons.volume_2} aria-pressed={sizzle.is_on}/>
      <Tool control={:help} icon={icons.info}/>
    </div>
  </footer>
  <tooltips.Tooltips/>
  if help.is_open { <Help><shortcuts.Sheet commands={commands}/></Help> }
}

// While a crepe cooks, the button fills up, and is full when the side on the iron is done.
view MainButton(readout: Readout) {
  live is_cooking = readout.offer != :new_ladle
  live filled = if @is_cooking { min(readout.progress, 1) * 100 } else { 100 }

  <button
    class="main"
    class.ready={@is_cooking and readout.advice is :flip | :serve | :burning}
    // A disabled button loses the focus, so during a flight it only says that it's unavailable.
    disabled={readout.offer is none and not readout.stage.is_flipped}
    aria-disabled={readout.offer is none}
    style.background-size="{@filled.to_int_clamped()}% 100%"
    on.click={if readout.offer is some(order) { play.give(order) }}
    // Enter would click at each repeat, and Space as it's let go, when the flight may be over.
    on.keydown={
      if event.key is "Enter" | " " and (event.repeat or readout.offer is none) {
        event.prevent_default()
      }
    }
  >
    if @is_cooking {
      if readout.stage.is_flipped { "Serve" } else { "Flip" }
    } else {
      if readout.cook is none { "Another ladle" } else { "Let me try" }
    }
  </button>
}

view Tool(control: Control, icon: icons.Drawing, ...button) {
  command = commands.first_where(it => it.id == control) else return
  <button
    class="ghost icon"
    aria-label={command.label}
    data-tip={command.label}
    data-tip-keys={command.keys.upper_ascii()}
    on.click={run(control)}
    ...
  >
    <Icon name={icon}/>
  </button>
}

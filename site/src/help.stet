// The help. The kitchen stands still while it's open.
import widgets/dialog
import ./input

pub var is_open = false

// The hand lets go here, since its real lift may come while the griddle can't hear it.
pub fn open() {
  @is_open = true
  input.let_go()
}

fn close() { @is_open = false }

// Its children list the keys.
pub view Help(children: view()) {
  <dialog.Dialog
    aria-label="How to make a crepe"
    on.close={close()}
    // A Space that's still held from pouring would scroll the help.
    on.keydown={if event.repeat and event.key == " " { event.prevent_default() }}
  >
    // The focus would otherwise start on the button, and scroll a short window down to it.
    <h2 tabindex="-1" autofocus>"How to make a crepe"</h2>
    <ol>
      <li>"Hold over the middle of the griddle until the ladle is empty."</li>
      <li>
        "Drag in a spiral, from the middle outward. Four turns in five seconds is about right, and a low flame gives you longer."
      </li>
      <li>
        "Keep moving. The rake sinks wherever you slow down, and tears what has begun to set."
      </li>
      <li>
        "To fill a bare spot, tap it, and knock the rake's wet batter onto it: press K, or “On the rake”."
      </li>
      <li>"Flip when the button has filled with gold. Any sooner, and wet batter may splash."</li>
      <li>"Let the other side freckle, and serve when the button has filled again."</li>
      <li>"Once it's on the plate, press either side's mark to see that side."</li>
    </ol>
    <p>
      "With a keyboard, Tab to the griddle and hold Space. Left and Right go round, Up goes out, and Down comes back in."
    </p>
    children()
    <footer>
      <button class="primary" on.click={close()}>"Back to the griddle"</button>
    </footer>
  </dialog.Dialog>
}

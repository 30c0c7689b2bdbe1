// The buttons and keys that control time, and the page of help.
import icons { Icon }
import widgets/dialog
import widgets/shortcuts { Command }
import ./player
import ./replacing

type Action = pause | step | hurry | reset | help

const commands: List<Command<Action>> = [
  Command { id: :pause, label: "Pause or play", keys: "p" },
  Command { id: :step, label: "Go on by one beat", keys: "n" },
  Command { id: :hurry, label: "Go faster or slower", keys: "f" },
  Command { id: :reset, label: "Reset the map", keys: "shift+r" },
  Command { id: :help, label: "How it works", keys: "?" },
]

var listener = shortcuts.Listener()
var shows_help = false

pub fn press_key(event: KeyEvent) {
  if @listener.press(event, commands) is some(chosen) { run(chosen) }
}

fn run(chosen: Action) {
  match chosen {
    :pause => player.toggle_pause()
    :step => player.step()
    :hurry => player.toggle_hurry()
    :reset => replacing.reset()
    :help => @shows_help = true
  }
}

pub view Controls() {
  <div class="controls">
    <div>
      <IconButton label={if player.is_paused { "Play" } else { "Pause" }} on.click={run(:pause)}>
        <Icon name={if player.is_paused { icons.play } else { icons.pause }}/>
      </IconButton>
      <IconButton label="One beat" on.click={run(:step)}>
        <Icon name={icons.step_forward}/>
      </IconButton>
      <IconButton label="Faster" aria-pressed={player.is_hurried} on.click={run(:hurry)}>
        <Icon name={icons.fast_forward}/>
      </IconButton>
      <IconButton label="How it works" on.click={run(:help)}>"?"</IconButton>
    </div>
    <div>
      <button class="small" on.click={run(:reset)}>"Reset"</button>
      <button class="small" disabled={player.scene.goal is none} on.click={replacing.show_answer()}>
        "Show me"
      </button>
    </div>
  </div>
  if @shows_help { <Help/> }
}

view IconButton(label: Str, children: view(), ...button) {
  <button class="small icon" aria-label={label} data-tip={label} ...>children()</button>
}

view Help() {
  <dialog.Dialog class="help" aria-label="How it works" on.close={@shows_help = false}>
    // Otherwise Close would get the focus, and a short window would scroll down to it.
    <h2 tabindex="-1" autofocus>"How it works"</h2>
    <p>
      "Each bead is a packet with one tile of a picture, and each lane of a link passes one bead a beat. "
      "A relay that blends sends the exclusive-or of tiles from different pictures, A ⊕ B, as a single striped bead. "
      "Whoever has A gets B back, since A ⊕ B ⊕ A = B, and whoever has B gets A."
    </p>
    <p>
      "A screen shows a tile the moment that its packets determine it. "
      "A striped square is a tile that's still tied up in a blend. "
      "The gray ghost is what that screen would have if every relay only forwarded. "
      "The two figures in beats say how long a whole show takes on this map."
    </p>
    <p>
      <b>"To earn a puzzle's star,"</b>
      " use blending: your map has to meet the goal while plain forwarding, on that same map, misses it or never fills. "
      "A map that came from Show me earns none, however you edit it. Reset gives you one that can."
    </p>
    <ul>
      <li><b>"Tap a relay"</b> " to make it forward or blend."</li>
      <li>
        <b>"Drag from one site to another"</b> " to link them, or to open ground to plant a relay."
      </li>
      <li>
        <b>"Hold a relay that you planted"</b>
        " until it lifts, then drag it and let go to move it. Its links and their beads come along."
      </li>
      <li><b>"Tap a link"</b> " to add a lane, up to three."</li>
      <li><b>"Swipe across a link"</b> " to cut it."</li>
      <li>
        <b>"Rest on a bead or a tile"</b>
        " to see its bits. A hidden tile outlines the others that it would give."
      </li>
      <li>
        <b>"Tap a stadium's name or socket"</b>
        " for its report: what it holds, its bottleneck, and how a whole show ends."
      </li>
      <li>
        <b>"With a keyboard,"</b> " tab to the map and move its cursor with the arrows. "
        "Enter taps, Space starts and ends a drag, and Escape gives one up. "
        "M lifts the planted relay under the cursor, Enter sets it down, and Escape puts it back."
      </li>
    </ul>
    <shortcuts.Sheet commands={commands}/>
    <footer><button class="primary" on.click={@shows_help = false}>"Close"</button></footer>
  </dialog.Dialog>
}

// How to play, and the settings.
import widgets/shortcuts
import ../state/commands
import ../state/settings
import ./sheet { Sheet }

// These are only listed here. The cluster that has the focus is what hears them.
const cluster_keys: List<shortcuts.Command<Int>> = [
  shortcuts.Command { id: 0, label: "Go to the next one", keys: "tab" },
  shortcuts.Command { id: 1, label: "Pick up or put down", keys: "enter" },
  shortcuts.Command { id: 2, label: "Move, with any arrow", keys: "right" },
  shortcuts.Command { id: 3, label: "Turn, even while dragging", keys: "r" },
  shortcuts.Command { id: 4, label: "Send back to the tray", keys: "delete" },
]

pub view Help(on.close) {
  <Sheet title="How to play" subtitle="Fill every bin to just its height." on.close={on.close()}>
    <ol>
      <li>
        <b>"Fit. "</b>
        "Drag clusters into the frame, and tap or click one to turn it. They can leave gaps, but they can't overlap."
      </li>
      <li>
        <b>"Release. "</b>
        "The glue dissolves, and each bead drops into the bin below it, keeping its order."
      </li>
      <li>
        <b>"Match. "</b>
        "Any arrangement that fills every bin exactly wins. Later levels ask for colors too, or for a second shape with the frame tipped on its side."
      </li>
      <li>
        <b>"Collect. "</b>
        "Most levels can be won in several ways, which differ in what some cluster drops into each bin. Win a way without help, and it earns a star."
      </li>
    </ol>
    <div class="settings">
      <label>
        <input
          type="checkbox"
          role="switch"
          checked={settings.shows_forecast}
          on.change={settings.set_forecast(checked)}
        />
        "Show where the beads will land"
      </label>
      <label>
        <input
          type="checkbox"
          role="switch"
          checked={settings.has_sound}
          on.change={settings.set_sound(checked)}
        />
        "Sound"
      </label>
    </div>
    <div class="keys">
      <div>
        <h3>"On a cluster"</h3>
        <shortcuts.Sheet commands={cluster_keys}/>
      </div>
      <div>
        <h3>"Anywhere"</h3>
        <shortcuts.Sheet commands={commands.all_shortcuts}/>
      </div>
    </div>
  </Sheet>
}

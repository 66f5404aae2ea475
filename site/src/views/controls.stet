// What the game has to say, and the buttons that go with it.
import icons { Icon }
import ../state/commands { Command }
import ../state/game
import ../state/hand

pub view Controls() {
  <section class="controls">
    <p class="message" role="status">{game.notice else advice()}</p>
    <div class="buttons">
      <Tool command={:undo}><Icon name={icons.undo_2}/></Tool>
      <Tool command={:redo}><Icon name={icons.redo_2}/></Tool>
      <Tool command={:clear}><Icon name={icons.eraser}/></Tool>
    </div>
  </section>
}

view Tool(command: Command, children: view()) {
  <button
    class="icon"
    aria-label={command.label}
    data-tip={command.label}
    disabled={not commands.is_available(command)}
    on.click={commands.run(command)}
  >
    children()
  </button>
}

fn advice() -> Text {
  if hand.is_steering {
    return "The arrows move it, R turns it, and Enter puts it down."
  }

  beads = game.board.beads()
  if beads.is_empty() {
    return "Drag a cluster into the frame. Tap or click one to turn it."
  }

  landings = game.puzzle.ways().flat_map(way => game.puzzle.pour(beads, way))
  "Bins that match: {landings.count(landing => landing.outcome is :exact)} of {landings.size}."
}

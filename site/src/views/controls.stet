// What the game has to say, and the buttons that go with it.
import ../state/game

pub view Controls() {
  <section class="controls">
    <p class="message" role="status">{game.notice else advice()}</p>
  </section>
}

fn advice() -> Text {
  beads = game.board.beads()
  if beads.is_empty() {
    return "Drag a cluster into the frame. Tap or click one to turn it."
  }

  landings = game.puzzle.ways().flat_map(way => game.puzzle.pour(beads, way))
  "Bins that match: {landings.count(landing => landing.outcome is :exact)} of {landings.size}."
}

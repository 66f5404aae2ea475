// The dialog in which someone draws a curve of their own, and has clusters cut for it.
import icons { Icon }
import ../rules/levels { Level }
import ../rules/pour { Bin }
import ../rules/recipe { Height, Recipe, max_height }
import ../state/address
import ../state/drawing
import ../state/game
import ./sheet { Sheet }

pub view Workshop(on.close) {
  var open_curve = recipe.from_id(game.level.id) else recipe.bell
  var draft = Recipe { ..drawing.unplayed else @open_curve, seed: Random.below(recipe.seed_count) }

  live level = @draft.offer()

  task keep_drawing {
    restart on @draft

    is_untouched = @draft == Recipe { ..@open_curve, seed: @draft.seed }
    drawing.keep(if is_untouched { none } else { @draft })
  }

  fn play() {
    id = @level?.id else return
    drawing.keep(none)
    address.go_to(id)
    on.close()
  }

  <Sheet
    title="Workshop"
    subtitle="Press the dots to draw a curve, and get a puzzle to play or to share."
    on.close={on.close()}
  >
    <div class="drawing">
      for column, bin in @draft.bins() key column {
        <Column number={column + 1} bin={bin} height={edit @draft.heights[column]}/>
      }
    </div>
    <div class="options">
      <label>
        <input type="checkbox" role="switch" checked={edit @draft.has_layers}/>"Colored layers"
      </label>
      <label>
        <input type="checkbox" role="switch" checked={edit @draft.tips}/>"Tip it sideways too"
      </label>
    </div>
    <p class="summary" class.problem={@level is none} role="status">{summary(@level)}</p>
    <div class="actions">
      <button on.click={@draft = @draft.surprise(Random.below(recipe.seed_count))}>
        <Icon name={icons.dices}/>"Surprise me"
      </button>
      <button class="primary" disabled={@level is none} on.click={play()}>"Play this curve"</button>
    </div>
  </Sheet>
}

// An invisible slider lies over the beads, and gives them the pointer and the arrow keys.
view Column(number: Int, bin: Bin, edit height: Height) {
  <div class="column">
    for level in reverse 0..max_height {
      color = bin.slots.get(level).map(slot => (slot else :amber).name)
      <span class="spot" data-color={color}></span>
    }
    <input
      type="range"
      aria-label="Height of bin {number}"
      min="1"
      max={max_height}
      value={edit @height}
    />
  </div>
}

fn summary(level: Level?) -> Text {
  cut = level
    else return "No crooked clusters were found for this curve. Try raising its lowest bins."
  clusters = cut.design.puzzle.clusters
  "{clusters.sum(glued => glued.beads.size)} beads, glued into {clusters.size} clusters."
}

// The clusters while they're glued, which are the things to press and drag.
import ../geometry/layout { middle_of }
import ../rules/board { Piece }
import ../rules/cluster { Cluster, Turn }
import ../rules/pour
import ../state/commands
import ../state/game
import ../state/hand { Carried }
import ../state/release
import ../state/screen
import ./beads { Glued }

pub view Clusters() {
  if hand.carried is some(carried) { <Footprint carried={carried}/> }
  for index, piece in game.board.pieces key index {
    if release.phase == :arranging {
      <Handle index={index} piece={piece}/>
    } else if release.phase != :won and not piece.is_in_frame() {
      <g class="left-over">
        <Glued
          index={index}
          is_marked={game.has_layers}
          cluster={piece.cluster}
          stance={screen.stage.stance(index, piece.cluster, piece.place)}
        />
      </g>
    }
  }

  // The carried cluster is drawn again over the others. Moving its own element there would lose
  // the pointer and the focus.
  if hand.carried is some(carried) {
    <g class="in-hand" class.blocked={carried.destination is none} key={carried.index}>
      <Glued
        index={carried.index}
        is_marked={game.has_layers}
        cluster={game.board.pieces[carried.index].cluster}
        stance={carried.stance}
        is_carried
      />
    </g>
  }
}

view Handle(index: Size, piece: Piece) {
  carried = if hand.carried?.index == index { hand.carried } else { none }
  stance = carried?.stance else screen.stage.stance(index, piece.cluster, piece.place)

  <g
    id="cluster-{index + 1}"
    class="cluster"
    class.lifted={carried is not none}
    class.hinted={game.hinted == index}
    role="button"
    tabindex="0"
    aria-label={describe(index, piece, carried: carried)}
    on.keydown={if commands.press_on_cluster(index, event) { event.prevent_default() }}
    on.blur={hand.lose_focus()}
    on.pointerdown={hand.press(index, event)}
    on.pointermove={hand.slide(event)}
    on.pointerup={hand.lift(event)}
    on.pointercancel={hand.cancel()}
    on.contextmenu={event.prevent_default()}
  >
    <Glued
      index={index}
      is_marked={game.has_layers}
      cluster={piece.cluster}
      stance={stance}
      is_carried={carried is not none}
    />
  </g>
}

// The cells that the carried cluster would take up.
view Footprint(carried: Carried) {
  <g class="footprint">
    for i, bead in hand.preview.pieces[carried.index].beads key i {
      at = screen.stage.origin().plus(middle_of(bead.cell))
      <circle cx={at.x} cy={at.y} r="0.44"/>
    }
  </g>
}

// A cluster's name, for a screen reader. One that's steered is named by where it's held, even with
// no room there, and one that's dragged by where it would end up.
pub fn describe(index: Size, piece: Piece, carried: Carried? = none) -> Text {
  place = carried?.steered_to else carried?.destination else piece.place
  (cluster, turn) = (piece.cluster, place.turn())
  columns = if game.has_layers {
    colors_by_column(cluster, turn)
  } else {
    listed(cluster.column_counts(turn))
  }

  rows = if game.tips { ", rows of {listed(cluster.row_counts(turn))}" } else { "" }
  whereabouts = match place {
    :tray(_) => "in the tray"
    :frame(pose) => {
      bounds = cluster.bounds(turn)
      "from column {pose.pivot.x + bounds.left + 1} and row {pose.pivot.y + bounds.top + 1}"
    }
  }

  has_no_room = carried?.steered_to is not none and carried?.destination is none
  warning = if has_no_room { ", with no room" } else { "" }
  "Cluster {index + 1}, columns of {columns}{rows}, {whereabouts}{warning}"
}

fn listed(counts: [Int]) -> Text { counts.map(count => "{count}").join(", ") }

fn colors_by_column(cluster: Cluster, turn: Turn) -> Text {
  bounds = cluster.bounds(turn)
  columns = List.filled_by(bounds.right - bounds.left + 1, column => {
    stack = pour.stack_in(cluster.turned(turn), bounds.left + column)
    stack.map(bead => bead.color.name).join(" under ")
  })

  columns.join(", ")
}

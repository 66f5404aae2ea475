// The drawing that the game is played on: the tray, the machine and the clusters.
import ../geometry/layout { Area, Point }
import ../rules/board { Piece }
import ../rules/levels
import ../state/game
import ../state/hand
import ../state/progress
import ../state/release
import ../state/screen
import ./beads { Label, Paints }
import ./clusters { Clusters }
import ./machine { Machine }

pub view Stage() {
  stage = screen.stage

  <svg
    id="stage"
    viewBox="0 0 {stage.width} {stage.height}"
    role="group"
    aria-label="The tray, the frame and the bins"
    on.pointerdown={hand.touch_stage(event)}
  >
    <Paints/>
    <Tray/>
    <g transform={stage.machine_transform(release.tilt)}><Machine/></g>
    <Clusters/>
  </svg>
}

view Tray() {
  area = screen.stage.tray

  <g id="tray">
    <rect x={area.corner.x} y={area.corner.y} width={area.width} height={area.height} rx="0.42"/>
    if release.phase == :won {
      <Plaque area={area}/>
    } else {
      for index, piece in game.board.pieces key index {
        if piece.is_in_frame() or hand.carried?.index == index { continue }
        <ColumnCounts index={index} piece={piece}/>
        if game.tips { <RowCounts index={index} piece={piece}/> }
      }
    }
  </g>
}

view Plaque(area: Area) {
  at = area.corner.plus(Point { x: area.width / 2.0, y: area.height / 2.0 })
  scale = min(0.025, area.width / 190.0)

  <g class="plaque" transform="translate({at.x} {at.y}) scale({scale})" aria-hidden="true">
    <text class="cheer" y="6">"Exact!"</text>
    if game.level.chapter != :workshop {
      <text class="solved" y="24" dy="0.8em">
        <tspan>"{progress.solved_count} of {levels.all.size} "</tspan>
        if screen.stage.tray_position == :column {
          <tspan x="0" dy="1.2em">"levels solved"</tspan>
        } else {
          <tspan>"levels solved"</tspan>
        }
      </text>
    }
  </g>
}

// Under each of a cluster's columns, the number of beads that it would drop.
view ColumnCounts(index: Size, piece: Piece) {
  stance = screen.stage.stance(index, piece.cluster, piece.place)
  bounds = piece.cluster.bounds(stance.turn)

  <g class="counts" aria-hidden="true">
    for column, count in piece.cluster.column_counts(stance.turn) key column {
      offset = Point { x: F64(bounds.left + column), y: F64(bounds.bottom) + 1.0 }
      <Label at={stance.pivot.plus(offset.times(stance.scale))}>"{count}"</Label>
    }
  </g>
}

// To the right of each of its rows, where the side bins are, the number that it would drop
// sideways.
view RowCounts(index: Size, piece: Piece) {
  stance = screen.stage.stance(index, piece.cluster, piece.place)
  bounds = piece.cluster.bounds(stance.turn)

  <g class="row-counts" aria-hidden="true">
    for row, count in piece.cluster.row_counts(stance.turn) key row {
      offset = Point { x: F64(bounds.right) + 0.9, y: F64(bounds.top + row) }
      <Label at={stance.pivot.plus(offset.times(stance.scale))}>"{count}"</Label>
    }
  </g>
}

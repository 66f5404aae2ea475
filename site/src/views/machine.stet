// The frame and its bins, and the beads once they've been released. It's all drawn from the
// frame's top left corner.
import ../geometry/falling { Faller }
import ../geometry/timeline { Scene }
import ../rules/board { Frame }
import ../state/game
import ../state/hand
import ../state/release
import ./beads { Glue, Marble }
import ./bins { Bins }

pub view Machine() {
  frame = game.puzzle.frame
  live landings = game.puzzle.pour(hand.preview.beads(), :upright)
  shown = if release.scene is some(scene) {
    falling.landed_by(frame, @landings, scene.fall)
  } else {
    @landings
  }

  <Casing frame={frame}/>
  if release.scene is some(scene) {
    <Gate frame={frame} opening={1.0 - scene.glue}/>
    <MeltingGlue scene={scene}/>
  }
  <Bins frame={frame} landings={shown} is_judged={release.phase is :won | :missed}>
    if release.scene is some(scene) {
      <LooseBeads fallers={falling.beads_at(frame, @landings, scene.fall)}/>
    }
  </Bins>
}

view Casing(frame: Frame) {
  (width, height) = (F64(frame.width), F64(frame.height))

  <rect class="rim" x="-0.2" y="-0.2" width={width + 0.4} height={height + 0.4} rx="0.3"/>
  <rect id="frame" width={width} height={height} fill="transparent"/>
  for x in 0..frame.width {
    if x % 2 == 1 {
      <rect class="lane" x={x} y="-0.1" width="1" height={height + 0.2}/>
    }
    for y in 0..frame.height {
      <circle class="dimple" cx={F64(x) + 0.5} cy={F64(y) + 0.5} r="0.06"/>
    }
  }
}

// The gap that opens in the bottom of the frame, from its middle outward.
view Gate(frame: Frame, opening: F64) {
  width = F64(frame.width) * opening

  <rect
    class="gate"
    x={(F64(frame.width) - width) / 2.0}
    y={F64(frame.height) + 0.09}
    width={width}
    height="0.22"
  />
}

// The glue leaves a faint stain, which shows where the clusters were.
view MeltingGlue(scene: Scene) {
  <g opacity={0.09 + 0.91 * scene.glue} transform="translate(0.5 0.5)">
    for index, piece in game.board.pieces key index { <Glue beads={piece.beads}/> }
  </g>
}

view LooseBeads(fallers: [Faller]) {
  for i, faller in fallers key i {
    <g class="loose" transform="translate({faller.at.x} {faller.at.y})">
      <g class.cheering={release.phase == :won} style.animation-delay="{faller.at.x * 0.07}s">
        <Marble color={faller.color} is_marked={game.has_layers}/>
      </g>
    </g>
  }
}

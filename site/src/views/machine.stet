// The frame and its bins, and the beads once they've been released. It's all drawn from the
// frame's top left corner.
import ../geometry/falling { Faller }
import ../geometry/layout { Point }
import ../geometry/timeline { Scene }
import ../rules/board { Frame }
import ../rules/puzzle { Direction }
import ../state/game
import ../state/hand
import ../state/release
import ../state/settings
import ./beads { Glue, Label, Marble }
import ./bins { Bins }

pub view Machine() {
  frame = game.puzzle.frame

  <Casing frame={frame}/>
  if release.scene is some(scene) { <MeltingGlue scene={scene}/> }
  <g id="upright"><Outlet direction={:upright} frame={frame} degrees={release.tilt}/></g>
  if game.tips {
    // These bins are drawn as they'll be once the frame is tipped, and then turned back.
    <g id="sideways" transform="translate(0 {frame.height}) rotate(-90)">
      <Outlet direction={:sideways} frame={frame.on_its_side()} degrees={release.tilt - 90.0}/>
    </g>
    if release.phase == :arranging { <TipSign frame={frame}/> }
  }
}

// The bins on one side of the frame, and the beads while they pour that way. `degrees` is how far
// those bins are from upright.
view Outlet(direction: Direction, frame: Frame, degrees: F64) {
  live landings = game.puzzle.pour(hand.preview.beads(), direction)
  live counted = match release.elapsed {
    none => if settings.shows_forecast { @landings } else { game.puzzle.pour([], direction) }
    some(seconds) => release.landed(direction, seconds)
  }

  <Bins
    frame={frame}
    landings={@counted}
    degrees={degrees}
    is_marked={game.has_layers}
    is_judged={release.phase is :won | :missed}
  >
    if release.scene is some(scene) and scene.direction == direction {
      <Gate frame={frame} opening={1.0 - scene.glue}/>
      <LooseBeads fallers={falling.beads_at(frame, @landings, scene.fall)} degrees={degrees}/>
    }
  </Bins>
}

// This fills the corner between the two rows of bins, and says why there are two.
view TipSign(frame: Frame) {
  (x, y) = (F64(frame.width) + 2.9, F64(frame.height) + 2.2)

  <g class="tip-sign" aria-hidden="true">
    <path d="M{x + 0.7} {y - 1.3} q0 1.3 -1.4 1.3 m0.3 -0.26 l-0.3 0.26 l0.3 0.26"/>
    <Label at={Point { x, y: y + 0.8 }}>"These bins swing down"</Label>
    <Label at={Point { x, y: y + 1.3 }}>"for a second pour"</Label>
  </g>
}

view Casing(frame: Frame) {
  (width, height) = (F64(frame.width), F64(frame.height))

  <rect class="rim" x="-0.2" y="-0.2" width={width + 0.4} height={height + 0.4} rx="0.3"/>
  <rect id="frame" width={width} height={height} fill="transparent"/>
  for x in 0..frame.width {
    if x % 2 == 1 {
      <rect class="lane" x={x} y="-0.1" width="1" height={height + 0.2}/>
    }
    for y in 0..frame.height {
      <circle class="dimple" cx={F64(x) + 0.5} cy={F64(y) + 0.5} r="0.06"/>
    }
  }
}

// The gap that opens in the bottom of the frame, from its middle outward.
view Gate(frame: Frame, opening: F64) {
  width = F64(frame.width) * opening

  <rect
    class="gate"
    x={(F64(frame.width) - width) / 2.0}
    y={F64(frame.height) + 0.09}
    width={width}
    height="0.22"
  />
}

// The glue leaves a faint stain, which shows where the clusters were.
view MeltingGlue(scene: Scene) {
  <g opacity={0.09 + 0.91 * scene.glue} transform="translate(0.5 0.5)">
    for index, piece in game.board.pieces key index {
      <Glue beads={piece.beads} index={index} is_tinted={game.has_layers}/>
    }
  </g>
}

view LooseBeads(fallers: [Faller], degrees: F64) {
  for i, faller in fallers key i {
    <g class="loose" transform="translate({faller.at.x} {faller.at.y}) rotate({-degrees})">
      <g class.cheering={release.phase == :won} style.animation-delay="{faller.at.x * 0.07}s">
        <Marble color={faller.color} is_marked={game.has_layers}/>
      </g>
    </g>
  }
}

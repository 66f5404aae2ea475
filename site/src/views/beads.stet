// Beads, glue and clusters, as parts of an SVG drawing whose unit is one cell.
import ../geometry/layout { Point, Stance }
import ../rules/cluster { Bead, Cluster, Color }

// The gradients that the drawing's parts refer to.
pub view Paints() {
  <defs>
    <radialGradient id="glass" cx="0.36" cy="0.3" r="0.78">
      <stop offset="0" stop-color="white" stop-opacity="0.62"/>
      <stop offset="0.32" stop-color="white" stop-opacity="0.1"/>
      <stop offset="0.62" stop-color="#0b1030" stop-opacity="0.04"/>
      <stop offset="1" stop-color="#0b1030" stop-opacity="0.55"/>
    </radialGradient>
    <linearGradient id="brass" x1="0" y1="0" x2="1" y2="1">
      <stop offset="0" stop-color="#f6d68e"/>
      <stop offset="0.45" stop-color="#bd8b38"/>
      <stop offset="0.7" stop-color="#e2b560"/>
      <stop offset="1" stop-color="#8f6524"/>
    </linearGradient>
  </defs>
}

// A glass bead at the origin.
pub view Marble(color: Color, is_marked: Bool) {
  <g class="marble" data-color={color.name}>
    <circle r="0.42" fill="currentColor"/>
    <circle r="0.42" fill="url(#glass)"/>
    <ellipse cx="-0.14" cy="-0.19" rx="0.085" ry="0.06" fill="white" opacity="0.85"/>
    if is_marked { <g class="engraved"><Mark color={color}/></g> }
  </g>
}

// Where color counts, each color also has a mark, for people who can't tell them apart.
pub view Mark(color: Color) { <path class="mark" d={mark_of(color)}/> }

table mark_of(color: Color) -> Literal {
  :coral  => "M0 -0.12 L0.13 0.1 H-0.13 Z"
  :amber  => "M0.12 0 a0.12 0.12 0 1 0 -0.24 0 a0.12 0.12 0 1 0 0.24 0"
  :lime   => "M-0.1 0.12 L0.1 -0.12"
  :jade   => "M-0.1 -0.1 H0.1 V0.1 H-0.1 Z"
  :sky    => "M-0.17 0.02 Q-0.085 -0.13 0 0 T0.17 -0.02"
  :violet => "M0 -0.14 L0.14 0 L0 0.14 L-0.14 0 Z"
  :rose   => "M0 -0.13 V0.13 M-0.13 0 H0.13"
  :pearl  => "M0 -0.14 V0.14 M-0.12 -0.07 L0.12 0.07 M-0.12 0.07 L0.12 -0.07"
}

const thin_bridge: Literal = "M-0.3 -0.36 Q0 -0.14 0.3 -0.36 V0.36 Q0 0.14 -0.3 0.36 Z"
const thick_bridge: Literal = "M-0.5 -0.465 H0.5 V0.465 H-0.5 Z"

// A coat of glue on each bead, and a bridge to each of its neighbors. Where the beads' colors can't
// tell the clusters apart, each one's glue has its own tint, and is poured thick enough to show it.
pub view Glue(beads: [Bead], index: Size, is_tinted: Bool) {
  (coat, bridge) = if is_tinted { (0.465, thick_bridge) } else { (0.475, thin_bridge) }

  <g class="glue" data-tint={if is_tinted { index }}>
    for i, bead in beads key i { <circle cx={bead.cell.x} cy={bead.cell.y} r={coat}/> }
    for i, (from, to) in cluster.joints(beads) key i {
      <path
        d={bridge}
        transform="translate({F64(from.x + to.x) / 2.0} {F64(from.y + to.y) / 2.0}) rotate({if from.x == to.x { 90 } else { 0 }})"
      />
    }
  </g>
}

pub view Glued(
  index: Size,
  cluster: Cluster,
  stance: Stance,
  is_marked: Bool,
  is_carried: Bool = false,
) {
  // This goes on past 360, so that the fourth turn doesn't spin back through the other three.
  var degrees = stance.turn * 90

  task turn_the_short_way {
    restart on stance.turn

    @degrees += (stance.turn * 90 - @degrees + 90).floor_mod(360) - 90
  }

  <g
    class="glued"
    class.carried={is_carried}
    style.transform="translate({stance.pivot.x}px, {stance.pivot.y}px)"
  >
    <g class="turned" style.transform="scale({stance.scale}) rotate({@degrees}deg)">
      <Glue beads={cluster.beads} index={index} is_tinted={is_marked}/>
      // Each bead is turned back, so that the light falls on all of them from the same side.
      for i, bead in cluster.beads key i {
        <g
          class="turned"
          style.transform="translate({bead.cell.x}px, {bead.cell.y}px) rotate({-@degrees}deg)"
        >
          <circle class="reach" r={0.5 / stance.scale + 0.1}/>
          <Marble color={bead.color} is_marked={is_marked}/>
        </g>
      }
    </g>
  </g>
}

// Some browsers won't draw type that's under a pixel high, so it's set large and scaled down.
pub view Label(at: Point, degrees: F64 = 0.0, children: view()) {
  <text transform="translate({at.x} {at.y}) rotate({degrees}) scale(0.025)">children()</text>
}

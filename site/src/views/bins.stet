// A row of bins below a frame, drawn from the frame's top left corner.
import ../geometry/layout { Point, bead_pitch, bin_floor, bin_mouth, resting_point }
import ../geometry/outline
import ../rules/board { Frame }
import ../rules/cluster { Color }
import ../rules/pour { Outcome }
import ../rules/puzzle { Landing }
import ./beads { Label, Mark }

// `children` are the loose beads, which go in front of the slots and behind the crosses.
pub view Bins(
  frame: Frame,
  landings: [Landing],
  degrees: F64,
  is_marked: Bool,
  is_judged: Bool,
  children: view(),
) {
  floor = bin_floor(frame)
  curve =
    outline.through(landings.map(landing => floor - 0.4 - F64(landing.bin.slots.size) * bead_pitch))

  <g
    class="bins"
    class.judged={is_judged}
    class.filled={landings.all(landing => landing.outcome is :exact)}
  >
    <path class="under-curve" d="{curve} V{floor} H0 Z"/>
    for column, landing in landings key column {
      <Tube
        frame={frame}
        column={column}
        landing={landing}
        degrees={degrees}
        is_marked={is_marked}
      />
    }
    <path class="curve" d={curve}/>
    <rect
      class="plinth"
      x="-0.3"
      y={floor + 0.02}
      width={F64(frame.width) + 0.6}
      height="0.16"
      rx="0.08"
    />
    children()
    for column, landing in landings key column {
      // While a bin is short, more beads may yet go in under these and lift them to the right
      // slots.
      if landing.outcome is :short(_) and not is_judged { continue }
      for level, bead in landing.stack if not landing.bin.takes(level, bead.color) key level {
        <Cross at={resting_point(frame, column, level)}/>
      }
    }
  </g>
}

view Tube(frame: Frame, column: Size, landing: Landing, degrees: F64, is_marked: Bool) {
  (mouth, floor) = (bin_mouth(frame), bin_floor(frame))
  left = F64(column) + 0.03

  <g
    class="bin"
    role="img"
    aria-label={describe(column, landing)}
    data-outcome={name_of(landing.outcome)}
  >
    <path
      class="tube"
      d="M{left} {mouth - 0.1} V{floor - 0.47} a0.47 0.47 0 0 0 0.94 0 V{mouth - 0.1}"
    />
    for level, color in landing.bin.slots key level {
      <Slot
        at={resting_point(frame, column, level)}
        color={color}
        has_dot={level < landing.stack.size}
      />
    }
    for level, bead in landing.stack key level {
      at = resting_point(frame, column, level)

      // Only a slot that takes any color has neither a mark nor a cross to keep clear of.
      is_aside = is_marked and landing.bin.slots.get(level) is not some(none)
      <Dot
        at={if is_aside { at.plus(Point { x: 0.135, y: 0.165 }) } else { at }}
        color={bead.color}
        degrees={degrees}
        is_marked={is_marked}
      />
    }
    // The tally stays upright as the bin tips, and moves out to make room for its width.
    <g class="tally">
      <Label
        at={Point { x: F64(column) + 0.5, y: floor + 0.58 + degrees.abs() / 450.0 }}
        degrees={-degrees}
      >
        "{landing.stack.size}/{landing.bin.slots.size}"
      </Label>
    </g>
  </g>
}

// A slot that has both a mark and a dot shows the mark at its top left and the dot at its bottom
// right, which leaves the top right for a cross.
view Slot(at: Point, color: Color?, has_dot: Bool) {
  <g class="slot" data-color={color?.name} transform="translate({at.x} {at.y})">
    <circle r="0.36"/>
    if color is some(wanted) {
      <g transform={if has_dot { "translate(-0.115 -0.135) scale(0.88)" }}>
        <Mark color={wanted}/>
      </g>
    }
  </g>
}

// Shows where a bead would land. Its mark stays upright, as the bead's does.
view Dot(at: Point, color: Color, degrees: F64, is_marked: Bool) {
  <g class="forecast" data-color={color.name} transform="translate({at.x} {at.y})">
    <circle r="0.2"/>
    if is_marked {
      <g transform="rotate({-degrees}) scale(0.88)"><Mark color={color}/></g>
    }
  </g>
}

// Marks a bead that's one too many, or of the wrong color.
view Cross(at: Point) {
  <g class="cross" transform="translate({at.x + 0.24} {at.y - 0.22})">
    <circle r="0.17"/>
    <path d="M-0.07 -0.07 L0.07 0.07 M0.07 -0.07 L-0.07 0.07"/>
  </g>
}

fn describe(column: Size, landing: Landing) -> Text {
  count = "Bin {column + 1} gets {landing.stack.size} of {landing.bin.slots.size}"
  colors = landing.bin.slots.filter_map(slot => slot?.name)
  if colors.is_empty() { count } else { "{count}, and wants {colors.join(" under ")}" }
}

table name_of(outcome: Outcome) -> Literal {
  :exact        => "exact"
  :short(_)     => "short"
  :over(_)      => "over"
  :wrong_colors => "wrong-colors"
}

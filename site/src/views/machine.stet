// The frame and its bins, drawn from the frame's top left corner.
import ../geometry/layout { Point, bin_floor, bin_mouth, resting_point }
import ../geometry/outline
import ../rules/board { Frame }
import ../rules/pour { Outcome }
import ../rules/puzzle { Landing }
import ./beads { Label }

pub view Casing(frame: Frame) {
  (width, height) = (F64(frame.width), F64(frame.height))

  <rect class="rim" x="-0.2" y="-0.2" width={width + 0.4} height={height + 0.4} rx="0.42"/>
  <rect id="frame" width={width} height={height} fill="transparent"/>
  for x in 0..frame.width {
    if x % 2 == 1 {
      <rect class="lane" x={x} y="-0.1" width="1" height={height + 0.2}/>
    }
    for y in 0..frame.height {
      <circle class="dimple" cx={F64(x) + 0.5} cy={F64(y) + 0.5} r="0.06"/>
    }
  }
}

pub view Bins(frame: Frame, landings: [Landing]) {
  floor = bin_floor(frame)
  curve = outline.through(landings.map(landing => landing.bin.slots.size), floor - 0.3)

  <g class="bins">
    <path class="under-curve" d="{curve} V{floor} H0 Z"/>
    for column, landing in landings key column {
      <Tube frame={frame} column={column} landing={landing}/>
    }
    <path class="curve" d={curve}/>
    <rect
      class="plinth"
      x="-0.3"
      y={floor + 0.02}
      width={F64(frame.width) + 0.6}
      height="0.16"
      rx="0.08"
    />
  </g>
}

view Tube(frame: Frame, column: Size, landing: Landing) {
  (mouth, floor) = (bin_mouth(frame), bin_floor(frame))
  left = F64(column) + 0.03

  <g class="bin" data-outcome={name_of(landing.outcome)}>
    <path
      class="tube"
      d="M{left} {mouth - 0.1} V{floor - 0.47} a0.47 0.47 0 0 0 0.94 0 V{mouth - 0.1}"
    />
    for level, _ in landing.bin.slots key level {
      at = resting_point(frame, column, level)
      <circle class="slot" cx={at.x} cy={at.y} r="0.36"/>
    }
    // A dot shows where each bead would land.
    for level, bead in landing.stack key level {
      at = resting_point(frame, column, level)
      <g class="forecast" data-color={bead.color.name} transform="translate({at.x} {at.y})">
        <circle r="0.2"/>
        if not landing.bin.takes(level, bead.color) {
          <path class="cross" d="M-0.27 -0.27 L0.27 0.27 M0.27 -0.27 L-0.27 0.27"/>
        }
      </g>
    }
    <g class="tally">
      <Label at={Point { x: F64(column) + 0.5, y: floor + 0.58 }}>
        "{landing.stack.size}/{landing.bin.slots.size}"
      </Label>
    </g>
  </g>
}

table name_of(outcome: Outcome) -> Literal {
  :exact        => "exact"
  :short(_)     => "short"
  :over(_)      => "over"
  :wrong_colors => "wrong-colors"
}

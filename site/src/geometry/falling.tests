import ../rules/cluster { Bead, Cell }
import ../rules/levels
import ../rules/puzzle { Puzzle }
import ../rules/recipe
import ../rules/sketch { plain_bins }

const frame = Frame { width: 9, height: 7 }

// The last column is let go latest, so it's the one that has to be done in time.
fn last_column(rows: [Bool]) -> List<Landing> {
  var beads = List<Bead>()
  for y, has_bead in rows {
    if has_bead {
      beads.push(Bead { cell: Cell { x: 8, y }, color: Color.all[y] })
    }
  }

  Puzzle { frame, clusters: [], bins: plain_bins(List<Size>.filled(9, 1)) }.pour(beads, :upright)
}

test "beads fall straight down, never pass one another, and end at rest" (rows: [Bool; 7]) {
  landings = last_column(rows)
  for step in 0..80 {
    fallers = beads_at(frame, landings, F64(step) * 0.02)
    expect fallers.all(faller => faller.at.x == 8.5)
    for i in 1..fallers.size { expect fallers[i - 1].at.y - fallers[i].at.y > 0.85 }
  }

  for level, faller in beads_at(frame, landings, 0.0) {
    expect faller.at == middle_of(landings[8].stack[level].cell)
  }

  for level, faller in beads_at(frame, landings, duration) {
    expect faller.at.distance_to(resting_point(frame, 8, level)) < 0.001
  }

  expect landed_by(frame, landings, 0.0)[8].stack.is_empty()
  expect landed_by(frame, landings, duration) == landings
}

// A pour has a fixed length, which is only known to be enough for the frame that's tried above.
test "no frame is wider or taller than that one, whichever way it's poured" {
  for level in levels.all + [recipe.bell.level() else panic("it wasn't cut")] {
    puzzle = level.design.puzzle
    for direction in puzzle.directions() {
      poured = if direction == :upright { puzzle.frame } else { puzzle.frame.on_its_side() }
      expect poured.width <= frame.width and poured.height <= frame.height
    }
  }
}

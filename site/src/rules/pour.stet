// What happens when the glue is gone, and whether the result is the profile that was asked for.
import ./board { Frame }
import ./cluster { Bead, Cell, Color }

// The beads that land in one bin, from the bottom up. Each still has the cell that it fell from.
pub fn stack_in(beads: [Bead], column: Int) -> List<Bead> {
  // Every bead lands in the bin directly below it, and no other bead does.
  claim is_permutation(result, beads.filter(bead => bead.cell.x == column))

  // No bead passes another on the way down.
  claim every upper in 0..result.size {
    every lower in 0..upper { result[lower].cell.y >= result[upper].cell.y }
  }

  var stack = beads.filter(bead => bead.cell.x == column)
  stack.sort_with((a, b) => a.cell.y > b.cell.y)
  stack
}

// What a bin asks for, from the bottom up. A slot that's none takes a bead of any color.
pub data Bin { slots: List<Color?> }

pub type Outcome = exact | short(by: Int) | over(by: Int) | wrong_colors

pub fn Bin.judge(self, stack: [Bead]) -> Outcome {
  claim match result {
    :short(missing) => missing > 0 and stack.size + missing == @slots.size
    :over(extra) => extra > 0 and stack.size - extra == @slots.size
    :wrong_colors => stack.size == @slots.size and not has_colors(self, stack)
    :exact => stack.size == @slots.size and has_colors(self, stack)
  }

  if stack.size < @slots.size { return :short(@slots.size - stack.size) }
  if stack.size > @slots.size { return :over(stack.size - @slots.size) }
  for level, bead in stack {
    if not @takes(level, bead.color) { return :wrong_colors }
  }

  :exact
}

// Whether a bead of this color belongs at this level of the bin.
pub fn Bin.takes(self, level: Size, color: Color) -> Bool {
  slot = @slots.get(level) else return false
  slot is none or slot == color
}

spec fn has_colors(bin: Bin, stack: [Bead]) -> Bool {
  every level, slot in bin.slots { slot is none or slot == stack.get(level)?.color }
}

// What it means for some beads to give a profile. It doesn't say where any cluster has to be.
pub spec fn gives(beads: [Bead], bins: [Bin]) -> Bool {
  every column, bin in bins {
    beads.count(bead => bead.cell.x == column) == bin.slots.size
      and has_colors(bin, stack_in(beads, column))
  }
}

pub fn fills(beads: [Bead], bins: [Bin]) -> Bool {
  claim result == gives(beads, bins)

  for column, bin in bins {
    if bin.judge(stack_in(beads, column)) is not :exact { return false }
  }

  true
}

// Where the beads are once the frame has been tipped a quarter turn clockwise, onto its right side.
// Its bottom row is then its first column.
pub fn tipped(beads: [Bead], frame: Frame) -> List<Bead> {
  claim result.size == beads.size
  claim every i, bead in beads {
    result[i].cell.x + bead.cell.y == frame.height - 1
      and result[i].cell.y == bead.cell.x
      and result[i].color == bead.color
  }

  beads.map(bead => Bead {
    ..bead,
    cell: Cell { x: frame.height - 1 - bead.cell.y, y: bead.cell.x },
  })
}

import ./cluster { Bead }
import ./helpers { is_crooked, is_in_one_piece }

test "every shape that can be cut is crooked and in one piece" {
  for shape in shapes {
    glued = cluster.glue(shape.cells.map(cell => Bead { cell, color: :coral })).0
    expect is_crooked(glued) and is_in_one_piece(glued)
  }
}

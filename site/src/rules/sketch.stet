// Reads the small text pictures that clusters and levels are written as.
import ./cluster { Bead, Cell, Cluster, Color }

// The cells of a picture that hold this letter, in reading order.
pub fn cells_marked(picture: Str, letter: u8) -> List<Cell> {
  var cells = List<Cell>()
  for y, line in picture.lines() {
    for x, mark in line.bytes {
      if mark == letter { cells.push(Cell { x, y }) }
    }
  }

  cells
}

// A cluster of one color, from a picture in which each bead is an "o".
pub fn cluster_from(picture: Str, color: Color = :coral) -> Cluster {
  cluster.glue(cells_marked(picture, 'o').map(cell => Bead { cell, color })).0
}

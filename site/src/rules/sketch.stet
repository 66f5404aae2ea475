// Reads the small text pictures that clusters and levels are written as.
import ./cluster { Bead, Cell, Cluster, Color }
import ./pour { Bin }

// The cells of a picture that hold this letter, in reading order.
pub fn cells_marked(picture: Str, letter: u8) -> List<Cell> {
  var cells = List<Cell>()
  for y, line in picture.lines() {
    for x, mark in line.bytes {
      if mark == letter { cells.push(Cell { x, y }) }
    }
  }

  cells
}

// A cluster of one color, from a picture in which each bead is an "o".
pub fn cluster_from(picture: Str, color: Color = :coral) -> Cluster {
  cluster.glue(cells_marked(picture, 'o').map(cell => Bead { cell, color })).0
}

// The letters that stand for colors in a picture.
table color_marked(mark: u8) -> Color? {
  'R'  => :coral
  'Y'  => :amber
  'L'  => :lime
  'G'  => :jade
  'B'  => :sky
  'V'  => :violet
  'P'  => :rose
  'W'  => :pearl
  else => none
}

// The bins that a picture of a heap asks for. A "." is air, an "o" is a bead of any color, and a
// capital is a bead of that color.
pub fn bins_from(picture: Str) -> List<Bin> {
  lines = picture.lines()
  List.filled_by(lines[0].size, column => {
    marks = lines.reversed().map(line => line[column]).filter(mark => mark != '.')
    Bin { slots: marks.map(mark => color_marked(mark)) }
  })
}

// Bins of these heights, which take beads of any color.
pub fn plain_bins(heights: [Size]) -> List<Bin> {
  heights.map(height => Bin { slots: List<Color?>.filled(height, none) })
}

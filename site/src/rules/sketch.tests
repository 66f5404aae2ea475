// The beads in a picture, where each is the capital of its color.
pub fn beads_from(picture: Str) -> List<Bead> {
  var beads = List<Bead>()
  for y, line in picture.lines() {
    for x, mark in line.bytes {
      if color_marked(mark) is some(color) { beads.push(Bead { cell: Cell { x, y }, color }) }
    }
  }

  beads
}

import ./cluster { Cell, Color }
import ./pour { Outcome }
import ./sketch { beads_from, bins_from, plain_bins }

fn asking(target: Str, side_bins: List<Bin>? = none) -> Puzzle {
  Puzzle { frame: Frame { width: 3, height: 3 }, clusters: [], bins: bins_from(target), side_bins }
}

fn colors(landings: [Landing]) -> List<List<Color>> {
  landings.map(landing => landing.stack.map(bead => bead.color))
}

test "beads drop straight down and keep their order, whatever gaps are between them" {
  landings = asking("ooo").pour(beads_from("RG.\n.B.\nYW."), :upright)
  expect colors(landings) == [[:amber, :coral], [:pearl, :sky, :jade], []]
}

test "tipped onto its right side, the frame's bottom row pours into the first bin" {
  puzzle = asking("ooo", side_bins: plain_bins([1, 1, 1]))
  landings = puzzle.pour(beads_from("RG.\n.B.\nYW."), :sideways)
  expect colors(landings) == [[:pearl, :amber], [:sky], [:jade, :coral]]
}

test "each bin says how it's wrong" {
  landings = asking("oR.\noBo").pour(beads_from("RBR\n..R\n.RR"), :upright)
  expect landings.map(landing => landing.outcome) == [Outcome.short(1), :wrong_colors, :over(2)]
}

test "different arrangements with the same profile all win" {
  puzzle = asking(".o.\nooo")
  expect puzzle.is_won_by(beads_from(".R.\nRRR\n..."))
  expect puzzle.is_won_by(beads_from("GB.\n...\n.YW"))
}

test "the right total in the wrong bins doesn't win, and nor does an empty frame" {
  puzzle = asking(".o.\nooo")
  expect not puzzle.is_won_by(beads_from("R..\nRRR\n..."))
  expect not puzzle.is_won_by([])
}

test "layers have to be in order" {
  puzzle = asking(".W.\nGGG")
  expect puzzle.is_won_by(beads_from("GW.\n..G\n.G."))
  expect not puzzle.is_won_by(beads_from("GG.\n..G\n.W."))
}

test "a puzzle with a second profile needs both from one arrangement" {
  puzzle = asking(".o.\nooo", side_bins: plain_bins([3, 1, 0]))
  expect puzzle.is_won_by(beads_from("...\n.R.\nRRR"))
  expect not puzzle.is_won_by(beads_from(".R.\n...\nRRR"))
  expect not puzzle.is_won_by(beads_from("...\nR..\nRRR"))
}

// The model moves each bead down a row at a time, as gravity would.
test "pouring agrees with letting beads fall a row at a time" (start: [[Color?; 4]; 3]) {
  var beads = List<Bead>(), columns = start
  for x, column in start {
    for y, content in column {
      if content is some(color) { beads.push(Bead { cell: Cell { x, y }, color }) }
    }
  }

  for edit column in columns {
    for _ in 0..4 {
      for y in 0..3 {
        if column[y + 1] is none { column.swap(y, y + 1) }
      }
    }
  }

  heaps = columns.map(column => column.reversed().filter_map(content => content))
  expect colors(asking("ooo").pour(beads, :upright)) == heaps
}

// Tipped clockwise, the frame's right side is its floor, and its bottom row is over the first bin.
// The frame isn't square, so that a width can't pass for a height.
test "pouring sideways agrees with sliding each row to the right" (rows: [[Color?; 3]; 4]) {
  var beads = List<Bead>()
  for y, row in rows {
    for x, content in row {
      if content is some(color) { beads.push(Bead { cell: Cell { x, y }, color }) }
    }
  }

  puzzle = Puzzle {
    frame: Frame { width: 3, height: 4 },
    clusters: [],
    bins: plain_bins([1, 1, 1]),
    side_bins: plain_bins([1, 1, 1, 1]),
  }

  heaps = rows.reversed().map(row => row.reversed().filter_map(content => content))
  expect colors(puzzle.pour(beads, :sideways)) == heaps
}

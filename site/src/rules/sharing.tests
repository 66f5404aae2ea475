import ./helpers { arranged, at, scattered }
import ./levels
import ./recipe

fn bell() -> Puzzle { levels.all[0].design.puzzle }

// Links that have been sent can't be changed, so if this fails, mend the code.
test "a text goes on giving the very same arrangement" {
  board = arranged(bell(), [at(1, 4, turn: 1), Place.tray(1), Place.tray(0), at(3, 4)])
  expect write(board) == "125100000045" and read("125100000045", bell()) == board
}

test "none of a text is used if any of it is wrong" {
  for text in [
    "",
    "125100000",        // A cluster is missing.
    "125100000045000",  // There's one too many.
    "125100000025",     // Two overlap.
    "125100000075",     // One sticks out.
    "125100000099",     // One is far outside.
    "125100000005",     // One has a row but no column.
    "125100000040",     // One has a column but no row.
    "125400000045",     // There's no such turn.
    "12510000004x",
    "125-10000045",
    "1251000000é",
  ] {
    expect read(text, bell()) is none
  }
}

fn every_kind_of_puzzle() -> List<Puzzle> {
  largest = recipe.from_id("curve-4555555-layers-tips-27")?.level() else panic("no such puzzle")
  levels.all.map(level => level.design.puzzle) + [largest.design.puzzle]
}

test "every frame is small enough for a digit to give a column or a row" {
  expect every_kind_of_puzzle().all(puzzle => puzzle.frame.width <= 9 and puzzle.frame.height <= 9)
}

test "any arrangement of any puzzle is read back, but not if it's cut short" {
  for puzzle in every_kind_of_puzzle() {
    for seed in 0..20 {
      var board = scattered(puzzle, seed)
      board.move(seed % board.pieces.size, :tray(seed % 4))
      text = write(board)
      expect read(text, puzzle) == board
      for size in 0..text.size { expect read(text.first_bytes(size), puzzle) is none }
    }
  }
}

test "a text with a byte changed is refused, or is the text of what it gives" {
  for at in 0..12 {
    for byte in 0..128 {
      var bytes: List<u8> = "125100000045".bytes
      bytes[at] = u8(byte)
      text = bytes.utf8_lossy()
      if read(text, bell()) is some(board) { expect write(board) == text }
    }
  }
}

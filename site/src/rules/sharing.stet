// An arrangement as the text that a link carries. Each cluster has three digits: its turn, and then
// its pivot's column and row, which count from 1 and are both 0 in the tray. A text that's cut
// short has too few digits for its puzzle, so it can't pass for another arrangement.
import ./board { Board, Place }
import ./cluster { Cell, Pose, Turn }
import ./puzzle { Puzzle }

type Digit = Int where 0 <= it <= 9

pub fn write(board: Board) -> Text {
  var text = ""
  for piece in board.pieces {
    (turn, column, row) = digits_of(piece.place)
    text.push(u8('0' + turn))
    text.push(u8('0' + column))
    text.push(u8('0' + row))
  }

  text
}

// Returns none unless every cluster has a place, with room for it there.
pub fn read(text: Str, puzzle: Puzzle) -> Board? {
  var board = puzzle.empty_board()
  if text.size != 3 * board.pieces.size { return none }
  for index in 0..board.pieces.size {
    at = 3 * index
    place = try place_of(try digit(text[at]), try digit(text[at + 1]), try digit(text[at + 2]))
    if not board.move(index, place) { return none }
  }

  board
}

fn digit(byte: u8) -> Digit? { Digit.of(Int(byte) - '0') }

// No frame has more than nine columns or rows.
fn digits_of(place: Place) -> (Digit, Digit, Digit) {
  match place {
    :tray(turn) => (turn, 0, 0)
    :frame(pose) => (pose.turn, pose.pivot.x + 1, pose.pivot.y + 1)
  }
}

fn place_of(quarters: Digit, column: Digit, row: Digit) -> Place? {
  turn = try Turn.of(quarters)
  if column == 0 and row == 0 { return :tray(turn) }
  :frame(Pose { pivot: Cell { x: column - 1, y: row - 1 }, turn })
}

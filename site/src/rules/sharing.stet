// An arrangement as the text that a link carries. Each cluster has three digits: its turn, and then
// its pivot's column and row, which count from 1 and are both 0 in the tray. A text that's cut
// short has too few digits for its puzzle, so it can't pass for another arrangement.
import ./board { Board, Frame, Place }
import ./cluster { Cell, Pose, Turn }
import ./puzzle { Puzzle }

type Digit = Int where 0 <= it <= 9

// Whether these three bytes are the digits of a place.
spec fn spell(turn: Int, column: Int, row: Int, place: Place) -> Bool {
  match place {
    :tray(quarters) => turn == '0' + quarters and column == '0' and row == '0'
    :frame(pose) =>
      turn == '0' + pose.turn and column == '1' + pose.pivot.x and row == '1' + pose.pivot.y
  }
}

// Whether a text gives each of these places, and nothing more.
spec fn spells(text: Str, places: [Place]) -> Bool {
  text.size == 3 * places.size and every index, place in places {
    spell(text[3 * index], text[3 * index + 1], text[3 * index + 2], place)
  }
}

spec fn has_digits(place: Place) -> Bool {
  if place is :frame(pose) { 0 <= pose.pivot.x < 9 and 0 <= pose.pivot.y < 9 }
}

spec fn has_digits_enough(frame: Frame) -> Bool { frame.width <= 9 and frame.height <= 9 }

pub fn write(board: Board) -> Text {
  claim spells(result, board.places())

  var text = ""
  for piece in board.pieces {
    (turn, column, row) = digits_of(piece.place)
    text.push(u8('0' + turn))
    text.push(u8('0' + column))
    text.push(u8('0' + row))
  }

  text
}

// Returns none unless every cluster has a place, with room for it there.
pub fn read(text: Str, puzzle: Puzzle) -> Board? {
  claim if result is some(given) { puzzle.owns(given) and spells(text, given.places()) }

  // The text of an arrangement is never refused, and gives that very arrangement.
  claim every shared: Board {
    if puzzle.owns(shared) and has_digits_enough(puzzle.frame) and spells(text, shared.places()) {
      result == shared
    }
  }

  places = try places_in(text)
  var board = puzzle.empty_board()
  board.restore(places)
  if board.places() == places { board } else { none }
}

fn places_in(text: Str) -> List<Place>? {
  claim if result is some(places) { spells(text, places) }
  claim every places: List<Place> {
    if spells(text, places) and (every place in places { has_digits(place) }) { result == places }
  }

  if text.size % 3 != 0 { return none }
  var places = List<Place>()
  for index in 0..text.size / 3 {
    at = 3 * index
    places.push(try place_of(try digit(text[at]), try digit(text[at + 1]), try digit(text[at + 2])))
  }

  places
}

fn digit(byte: u8) -> Digit? { Digit.of(Int(byte) - '0') }

// No frame has more than nine columns or rows.
fn digits_of(place: Place) -> (Digit, Digit, Digit) {
  match place {
    :tray(turn) => (turn, 0, 0)
    :frame(pose) => (pose.turn, pose.pivot.x + 1, pose.pivot.y + 1)
  }
}

fn place_of(quarters: Digit, column: Digit, row: Digit) -> Place? {
  turn = try Turn.of(quarters)
  if column == 0 and row == 0 { return :tray(turn) }
  :frame(Pose { pivot: Cell { x: column - 1, y: row - 1 }, turn })
}

// What's written is read back as the very same arrangement, and a part of it gives none at all.
pub proof fn a_text_is_read_whole_or_not_at_all(puzzle: Puzzle, shared: Board, part: Str) {
  claim if puzzle.owns(shared) and has_digits_enough(puzzle.frame) and write(shared) returns whole {
    read(whole, puzzle) == shared
  }

  claim if puzzle.owns(shared) and write(shared) returns whole and part.size < whole.size {
    read(part, puzzle) is none
  }
}

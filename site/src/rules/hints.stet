// A hint is one move toward a win. It builds on the player's own arrangement where it can, since
// any arrangement that gives the profiles is as good as the one that the puzzle was made from.
import ./board { Board, Place }
import ./design { Design }
import ./search

pub type Kind = added | moved | removed

pub data Hint { kind: Kind, index: Size, place: Place }

// Returns none if the board already wins.
pub fn for_board(dealt: Design, board: Board) -> Hint? {
  if dealt.puzzle.is_won_by(board.beads()) { return none }
  goal = nearest_answer(dealt, board)
  for index, piece in board.pieces {
    if not piece.is_in_frame() or piece.place == goal[index] { continue }
    can_go_there = goal[index] is :frame(pose) and board.has_room(index, pose)
    return if can_go_there {
      Hint { kind: :moved, index, place: goal[index] }
    } else {
      Hint { kind: :removed, index, place: :tray(piece.place.turn()) }
    }
  }

  for index, piece in board.pieces {
    if not piece.is_in_frame() and goal[index] is :frame(_) {
      return Hint { kind: :added, index, place: goal[index] }
    }
  }

  panic("a board that matches an answer wins")
}

// An answer that keeps all of the player's clusters where they are, or else as many as it can by
// trying each in turn.
fn nearest_answer(dealt: Design, board: Board) -> List<Place> {
  if search.finish(dealt.puzzle, board) is some(finished) { return finished.places() }
  var answer = dealt.answer.places(), kept = dealt.puzzle.empty_board()
  for index, piece in board.pieces {
    if not piece.is_in_frame() { continue }
    kept.move(index, piece.place)
    if answer[index] == piece.place { continue }
    match search.finish(dealt.puzzle, kept) {
      some(finished) => answer = finished.places()
      none => kept.move(index, :tray(0))
    }
  }

  answer
}

// A hint is one move toward a win. It builds on the player's own arrangement where it can, since
// any arrangement that gives the profiles is as good as the one that the puzzle was made from.
import ./board { Board, Place, are_apart, is_like }
import ./design { Design }
import ./puzzle { Puzzle }
import ./search

pub type Kind = added | moved | removed

pub data Hint { kind: Kind, index: Size, place: Place }

// Returns none if the board already wins.
pub fn for_board(dealt: Design, board: Board) -> Hint? {
  proved require dealt.puzzle.owns(board)
  spec win = nearest_answer(dealt, board)

  // There's a hint for every board that doesn't win yet, and it's a move toward one that does.
  claim (result is none) == dealt.puzzle.is_won_by(board.beads())
  claim if result is some(hint) {
    dealt.puzzle.is_solved_by(win) and leads_toward(hint, board, win)
  }

  // Nothing in the frame is disturbed if the search can finish the arrangement as it is.
  claim if result is some(hint) and hint.kind != :added {
    search.finish(dealt.puzzle, board) is none
  }

  if dealt.puzzle.is_won_by(board.beads()) { return none }
  goal = nearest_answer(dealt, board)
  hint = step_toward(board, goal)

  // A board that had the goal's beads would have won already.
  prove if hint is none { identical(board.beads(), goal.beads()) } by {
    flat_map_same(board.pieces, piece => piece.beads, goal.pieces, piece => piece.beads)
  }

  hint
}

spec fn have_same_beads(one: Board, other: Board) -> Bool {
  one.pieces.size == other.pieces.size
    and every index, piece in one.pieces { identical(piece.beads, other.pieces[index].beads) }
}

// Whether a hint is a move that can be made, is what its kind says, and brings a board nearer to
// `goal`.
spec fn leads_toward(hint: Hint, board: Board, goal: Board) -> Bool {
  piece = board.pieces.get(hint.index) else return false
  wanted = goal.pieces.get(hint.index)?.place else return false
  can_go_there = wanted is :frame(pose) and board.has_room(hint.index, pose)
  match hint.kind {
    :added =>
      not piece.is_in_frame() and goal.builds_on(board) and can_go_there and hint.place == wanted
    :moved =>
      piece.is_in_frame() and piece.place != wanted and can_go_there and hint.place == wanted
    :removed =>
      piece.is_in_frame() and piece.place != wanted and not can_go_there and hint.place is :tray(_)
  }
}

fn step_toward(board: Board, goal: Board) -> Hint? {
  proved require is_like(goal, board)
  claim if result is some(hint) { leads_toward(hint, board, goal) }
  claim if result is none { have_same_beads(board, goal) }
  claim if result is some(hint) and goal.builds_on(board) { hint.kind == :added }

  index = try next_to_move(board, goal)
  (piece, wanted) = (board.pieces[index], goal.pieces[index].place)
  if wanted is :frame(pose) and board.has_room(index, pose) {
    Hint { kind: if piece.is_in_frame() { :moved } else { :added }, index, place: wanted }
  } else {
    Hint { kind: :removed, index, place: :tray(piece.place.turn()) }
  }
}

// Clusters that are astray in the frame come first, since they may be in the way of the others.
fn next_to_move(board: Board, goal: Board) -> Size? {
  for index, piece in board.pieces {
    if piece.is_in_frame() and piece.place != goal.pieces[index].place { return index }
  }

  for index, piece in board.pieces {
    if not piece.is_in_frame() and goal.pieces[index].is_in_frame() { return index }
  }

  none
}

// Whether `tried` has one cluster at this place, and otherwise only clusters that `kept` has too.
spec fn adds_one(tried: Board, kept: Board, index: Size, place: Place) -> Bool {
  tried.pieces.get(index)?.place == place and every other, piece in tried.pieces {
    other == index or not piece.is_in_frame() or kept.pieces.get(other)?.place == piece.place
  }
}

// An answer that keeps all of the player's clusters where they are, or else each in turn that can
// stay along with those before it.
fn nearest_answer(dealt: Design, board: Board) -> Board {
  proved require dealt.puzzle.owns(board)
  claim dealt.puzzle.is_solved_by(result)
  claim if search.finish(dealt.puzzle, board) is not none { result.builds_on(board) }

  // A cluster is only given up if the search found no win that has it along with some that stay.
  claim every index, piece in board.pieces {
    if piece.is_in_frame() and result.pieces[index].place != piece.place {
      any search.finish(_, tried) returned none { adds_one(tried, result, index, piece.place) }
    }
  }

  if search.finish(dealt.puzzle, board) is some(finished) { return finished }
  var answer = dealt.answer, kept = dealt.puzzle.empty_board()
  for index, piece in board.pieces {
    invariant dealt.puzzle.is_solved_by(answer) and answer.builds_on(kept) and board.builds_on(kept)
    invariant every later in index..kept.pieces.size { not kept.pieces[later].is_in_frame() }
    invariant every earlier in 0..index {
      if board.pieces[earlier].is_in_frame() and not kept.pieces[earlier].is_in_frame() {
        any search.finish(_, tried) returned none {
          adds_one(tried, kept, earlier, board.pieces[earlier].place)
        }
      }
    }

    if not piece.is_in_frame() { continue }
    prove every other, one in kept.pieces { other == index or are_apart(piece.beads, one.beads) }
    kept.move(index, piece.place)
    prove kept.pieces[index].place == piece.place
    if answer.pieces[index].place == piece.place { continue }
    match search.finish(dealt.puzzle, kept) {
      some(finished) => answer = finished
      none => kept.move(index, :tray(0))
    }
  }

  answer
}

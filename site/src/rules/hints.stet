// A hint is one move toward a win. It builds on the player's own arrangement where it can, since
// any arrangement that gives the profiles is as good as the one that the puzzle was made from.
// While a level has ways that haven't been found, it heads only for those.
import ./board { Board, Place, is_like }
import ./design { Design }
import ./puzzle { Puzzle }
import ./search
import ./way { Way, avoids, way_of }

pub type Kind = added | moved | removed

pub data Hint { kind: Kind, index: Size, place: Place }

// The ways that hints steer clear of, which are those that have been found, until they all have.
fn ways_to_avoid(dealt: Design, found: [Way]) -> List<Way> {
  if dealt.has_unfound(found) { found } else { [] }
}

// Whether a board is what hints head for: a win, and by an unfound way if the level has one.
pub fn is_goal(dealt: Design, board: Board, found: [Way]) -> Bool {
  claim result
    == (dealt.puzzle.is_won_by(board.beads())
      and (not found.has(way_of(board)) or every win in dealt.wins { found.has(way_of(win)) }))

  dealt.puzzle.is_won_by(board.beads()) and not ways_to_avoid(dealt, found).has(way_of(board))
}

// Returns none if the board is a goal already.
pub fn for_board(dealt: Design, board: Board, found: [Way] = []) -> Hint? {
  proved require dealt.puzzle.owns(board)
  spec win = nearest_answer(dealt, board, found)

  // There's a hint for every board that isn't a goal yet, and it's a move toward one that is.
  claim (result is none) == is_goal(dealt, board, found)
  claim if result is some(hint) {
    dealt.puzzle.is_solved_by(win) and leads_toward(hint, board, win)
  }

  // While the level has a way that isn't found, no hint heads for one that is.
  claim if result is not none and any other in dealt.wins { avoids(other, found) } {
    avoids(win, found)
  }

  // Nothing in the frame is disturbed if the search can finish the arrangement as it is.
  claim if result is some(hint) and hint.kind != :added {
    search.finish(dealt.puzzle, board, avoided: ways_to_avoid(dealt, found)) is none
  }

  if is_goal(dealt, board, found) { return none }
  goal = nearest_answer(dealt, board, found)
  hint = step_toward(board, goal)

  // A board that had the goal's beads would have been one already.
  prove if hint is none { identical(board.beads(), goal.beads()) } by {
    flat_map_same(board.pieces, piece => piece.beads, goal.pieces, piece => piece.beads)
  }

  prove if hint is none and way_of(board) returns own and way_of(goal) returns wanted {
    own == wanted
  }

  hint
}

spec fn have_same_beads(one: Board, other: Board) -> Bool {
  one.pieces.size == other.pieces.size
    and every index, piece in one.pieces { identical(piece.beads, other.pieces[index].beads) }
}

// Whether a hint is a move that can be made, is what its kind says, and brings a board nearer to
// `goal`.
spec fn leads_toward(hint: Hint, board: Board, goal: Board) -> Bool {
  piece = board.pieces.get(hint.index) else return false
  wanted = goal.pieces.get(hint.index)?.place else return false
  can_go_there = wanted is :frame(pose) and board.has_room(hint.index, pose)
  match hint.kind {
    :added =>
      not piece.is_in_frame() and goal.builds_on(board) and can_go_there and hint.place == wanted
    :moved =>
      piece.is_in_frame() and piece.place != wanted and can_go_there and hint.place == wanted
    :removed =>
      piece.is_in_frame() and piece.place != wanted and not can_go_there and hint.place is :tray(_)
  }
}

fn step_toward(board: Board, goal: Board) -> Hint? {
  proved require is_like(goal, board)
  claim if result is some(hint) { leads_toward(hint, board, goal) }
  claim if result is none { have_same_beads(board, goal) }
  claim if result is some(hint) and goal.builds_on(board) { hint.kind == :added }

  index = try next_to_move(board, goal)
  (piece, wanted) = (board.pieces[index], goal.pieces[index].place)
  if wanted is :frame(pose) and board.has_room(index, pose) {
    Hint { kind: if piece.is_in_frame() { :moved } else { :added }, index, place: wanted }
  } else {
    Hint { kind: :removed, index, place: :tray(piece.place.turn()) }
  }
}

// Clusters that are astray in the frame come first, since they may be in the way of the others.
fn next_to_move(board: Board, goal: Board) -> Size? {
  for index, piece in board.pieces {
    if piece.is_in_frame() and piece.place != goal.pieces[index].place { return index }
  }

  for index, piece in board.pieces {
    if not piece.is_in_frame() and goal.pieces[index].is_in_frame() { return index }
  }

  none
}

// An answer that keeps as many of the player's clusters where they are as it can.
fn nearest_answer(dealt: Design, board: Board, found: [Way]) -> Board {
  proved require dealt.puzzle.owns(board)
  spec shunned = ways_to_avoid(dealt, found)
  claim dealt.puzzle.is_solved_by(result) and avoids(result, shunned)
  claim if search.finish(dealt.puzzle, board, avoided: shunned) is not none {
    result.builds_on(board)
  }

  // Whichever clusters are chosen, the search found no win that would keep more than this one does.
  claim every part in parts_of(board) {
    if count_kept(board, part) > count_kept(board, result) {
      search.finish(dealt.puzzle, part, avoided: shunned) is none
    }
  }

  avoided = ways_to_avoid(dealt, found)
  if search.finish(dealt.puzzle, board, avoided: avoided) is some(finished) {
    prove every part in parts_of(board) {
      count_kept(board, part) <= count_kept(board, finished)
    } by {
      building_keeps_more(board, part, finished)
    }

    return finished
  }

  var answer = any_answer(dealt, avoided)
  for part in parts_of(board) {
    if count_kept(board, part) > count_kept(board, answer)
        and search.finish(dealt.puzzle, part, avoided: avoided) is some(finished) {
      answer = finished
    }
  }

  answer
}

// A win to head for if none of the player's clusters can stay.
fn any_answer(dealt: Design, avoided: [Way]) -> Board {
  claim dealt.puzzle.is_solved_by(result) and avoids(result, avoided)

  if not avoided.has(way_of(dealt.answer)) { return dealt.answer }
  dealt.wins.first_where(win => not avoided.has(way_of(win)))
    else panic("some way is never avoided")
}

// How many of the clusters in the frame are at the same place on the `other` board.
fn count_kept(board: Board, other: Board) -> Int {
  proved require is_like(other, board)
  claim never panics
  claim result == range_list(0, board.pieces.size).count(index => is_kept(board, other, index))

  var kept = 0
  for index, piece in board.pieces {
    if piece.is_in_frame() and piece.place == other.pieces[index].place { kept += 1 }
  }

  kept
}

spec fn is_kept(board: Board, other: Board, index: Int) -> Bool {
  board.pieces.get(index)?.place is some(:frame(pose))
    and other.pieces.get(index)?.place == :frame(pose)
}

proof fn building_keeps_more(board: Board, part: Board, finished: Board) {
  require is_like(part, board) and finished.builds_on(part)
  claim count_kept(board, part) <= count_kept(board, finished)
}

// The board with each choice of its clusters left in the frame, and the rest back in the tray.
// Those before `from` are always left.
fn parts_of(board: Board, from: Size = 0) -> List<Board> {
  claim every part in result { board.builds_on(part) }
  claim every chosen: Set<Int> {
    any part in result { leaves(part, board, chosen, from) }
  }

  if from >= board.pieces.size { return [copy board] }
  staying = parts_of(board, from: from + 1)
  if not board.pieces[from].is_in_frame() { return staying }
  staying + staying.map(part => without(part, from))
}

// Whether just the chosen clusters are left in the frame, along with any before `from`.
spec fn leaves(part: Board, board: Board, chosen: Set<Int>, from: Int) -> Bool {
  every index, piece in board.pieces {
    part.pieces.get(index)?.is_in_frame()
      == some(piece.is_in_frame() and (index < from or chosen.has(index)))
  }
}

fn without(take board: Board, index: Size) -> Board {
  claim is_like(result, old board)
  claim every other, piece in result.pieces {
    piece.place == if other == index { Place.tray(0) } else { (old board).pieces[other].place }
  }

  board.move(index, :tray(0))
  board
}

import ./cluster { Cell, Pose }
import ./helpers { arranged, at, expect_hints_win, scattered }
import ./levels

fn level_named(id: Str) -> Design { (levels.find(id) else panic("no such level")).design }

test "hints win every level, from an empty frame or from a muddle" {
  set_time_limit(120s)
  for level in levels.all {
    expect_hints_win(level.design, level.design.puzzle.empty_board())
    for seed in 0..3 {
      expect_hints_win(level.design, scattered(level.design.puzzle, seed))
    }
  }
}

test "the search solves every level from nothing, within its limit" {
  set_time_limit(120s)
  for level in levels.all {
    puzzle = level.design.puzzle
    expect search.finish(puzzle, puzzle.empty_board()) is some(board)
      and puzzle.is_won_by(board.beads())
  }
}

test "a spare cluster is taken out" {
  dealt = level_named("bathtub")
  var board = dealt.puzzle.empty_board()
  expect board.move(2, :frame(Pose { pivot: Cell { x: 1, y: 2 }, turn: 0 }))
  expect for_board(dealt, board) == Hint { kind: :removed, index: 2, place: :tray(0) }
}

// Each board that has one more cluster in the frame.
fn with_each_pose(board: Board, index: Size) -> List<Board> {
  var boards = List<Board>()
  for turn in cluster.all_turns {
    for y in 0..board.frame.height {
      for x in 0..board.frame.width {
        var next = board
        if next.move(index, :frame(Pose { pivot: Cell { x, y }, turn })) { boards.push(next) }
      }
    }
  }

  boards
}

test "a hint leaves a cluster alone just when trying every arrangement can win with it" {
  set_time_limit(120s)
  dealt = level_named("tipping")
  var winnable = 0
  for start in with_each_pose(dealt.puzzle.empty_board(), 0) {
    can_win = with_each_pose(start, 1)
      .any(board => with_each_pose(board, 2).any(full => dealt.puzzle.is_won_by(full.beads())))
    expect (for_board(dealt, start)?.kind == :added) == can_win
    if can_win { winnable += 1 }
  }

  // The first cluster is in two answers, and looks the same upside down.
  expect winnable == 4
}

test "a frame that's one move from a win is given that move" {
  dealt = level_named("sigma")
  var board = arranged(dealt.puzzle, [
    at(1, 4, turn: 1),
    at(2, 5, turn: 2),
    at(5, 2, turn: 1),
    at(4, 3),
    at(3, 0, turn: 1),
  ])
  hint = for_board(dealt, board) else panic("it doesn't win yet")
  expect hint.index == 0 and board.move(hint.index, hint.place)
  expect dealt.puzzle.is_won_by(board.beads())
}

test "once every way is found, hints are what they are with none found" {
  set_time_limit(120s)
  for level in levels.all {
    found = level.design.wins.map(win => way_of(win))
    for board in level.design.wins
        + List.filled_by(5, seed => scattered(level.design.puzzle, seed)) {
      expect for_board(level.design, board, found: found) == for_board(level.design, board)
    }
  }
}

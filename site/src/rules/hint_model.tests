// Compares the hints with a plain model, which lists every way to win by trying them all. It shares
// nothing with the search but the board, the pour and the test of a win, which are proved.
import random { Rng }
import ./board { Board, Place }
import ./cluster { Bead, Cell, Pose }
import ./design { Design }
import ./helpers { arranged, scattered }
import ./hints { Hint }
import ./levels
import ./pour
import ./puzzle { Puzzle }
import ./recipe
import ./way { way_of }

// The places of every winning board that leaves the clusters before `index` where they are.
// `options` has the places that are worth trying for each cluster.
fn wins_from(
  puzzle: Puzzle,
  board: Board,
  index: Size,
  options: [List<Place>],
) -> List<List<Place>> {
  beads = board.beads()
  to_come = puzzle.clusters[index..].sum(glued => glued.beads.size)
  if beads.size + to_come < puzzle.bins.sum(bin => bin.slots.size) { return [] }
  if index == board.pieces.size {
    return if puzzle.is_won_by(beads) { [board.places()] } else { [] }
  }

  var wins = List<List<Place>>(), next = board
  for place in options[index] {
    if next.move(index, place) and not is_spoiled(puzzle, next.beads()) {
      wins.append(wins_from(puzzle, next, index + 1, options))
    }
  }

  wins
}

fn every_win(puzzle: Puzzle) -> List<List<Place>> {
  options = List.filled_by(puzzle.clusters.size, index => places_alone(puzzle, index))
  wins_from(puzzle, puzzle.empty_board(), 0, options)
}

// Where a cluster could be if it were the only one.
fn places_alone(puzzle: Puzzle, index: Size) -> List<Place> {
  var places: List<Place> = [:tray(0)], board = puzzle.empty_board()
  for turn in cluster.all_turns {
    for y in 0..puzzle.frame.height {
      for x in 0..puzzle.frame.width {
        place = Place.frame(Pose { pivot: Cell { x, y }, turn })
        if board.move(index, place) and not is_spoiled(puzzle, board.beads()) { places.push(place) }
      }
    }
  }

  places
}

// Whether some bin has beads that it can't take in their order, whatever is put between them.
fn is_spoiled(puzzle: Puzzle, beads: [Bead]) -> Bool {
  for column, bin in puzzle.bins {
    stack = pour.stack_in(beads, column)
    var taken = 0
    for slot in bin.slots {
      if taken < stack.size and (slot is none or slot == stack[taken].color) { taken += 1 }
    }

    if taken < stack.size { return true }
  }

  for up, bin in puzzle.side_bins else [] {
    if beads.count(bead => bead.cell.y == puzzle.frame.height - 1 - up) > bin.slots.size {
      return true
    }
  }

  false
}

// Names a win's way by the bins that each cluster's beads drop into.
fn bins_hit(puzzle: Puzzle, win: [Place]) -> List<List<Int>> {
  arranged(puzzle, win).pieces.map(piece => piece.beads.map(bead => bead.cell.x).sorted())
}

test "every level lists just the ways that trying every arrangement finds, once each" {
  set_time_limit(120s)
  dealt = levels.all[each(0..levels.all.size)].design
  listed = dealt.wins.map(win => bins_hit(dealt.puzzle, win.places()))
  var unseen = Set.of(listed)
  expect unseen.size == listed.size
  for win in every_win(dealt.puzzle) {
    hit = bins_hit(dealt.puzzle, win)
    at = listed.find(hit) else panic("a way isn't listed")
    expect way_of(arranged(dealt.puzzle, win)) == way_of(dealt.wins[at])
    unseen.swap_remove(hit)
  }

  expect unseen.size == 0
}

// How many of the clusters in the frame are at these places too.
fn count_staying(board: Board, places: [Place]) -> Int {
  var staying = 0
  for index, piece in board.pieces {
    if piece.is_in_frame() and piece.place == places[index] { staying += 1 }
  }

  staying
}

fn most_that_can_stay(board: Board, wins: [List<Place>]) -> Int {
  wins.map(win => count_staying(board, win)).max() else panic("every puzzle can be won")
}

// A hint has to head for one of the wins that keep the most of the player's clusters.
fn expect_sound(hint: Hint, board: Board, wins: [List<Place>]) {
  piece = board.pieces[hint.index]
  most = most_that_can_stay(board, wins)
  nearest = wins.filter(win => count_staying(board, win) == most)
  expect (hint.kind == :added) == (most == board.pieces.count(each => each.is_in_frame()))
  expect (hint.kind == :added) == not piece.is_in_frame()
  if hint.kind == :removed {
    // It only goes to the tray if it's not needed, or if its place is still taken.
    expect hint.place == :tray(piece.place.turn())
    expect nearest.any(
      win => not (win[hint.index] is :frame(pose) and board.has_room(hint.index, pose))
    )
  } else {
    expect hint.place is :frame(_) and hint.place != piece.place
    expect nearest.any(win => win[hint.index] == hint.place)
  }
}

// A player who's partly right has some clusters where one win has them, some where another does,
// some that are astray and some in the tray.
fn partly_right(puzzle: Puzzle, wins: [List<Place>], edit rng: Rng) -> Board {
  (one, other) = (wins[rng.below(wins.size)], wins[rng.below(wins.size)])
  var board = puzzle.empty_board()
  for index in 0..board.pieces.size {
    pivot = Cell { x: rng.below(puzzle.frame.width), y: rng.below(puzzle.frame.height) }
    astray = Place.frame(Pose { pivot, turn: rng.below(4) })
    choices = [one[index], one[index], other[index], astray, astray, :tray(rng.below(4))]
    board.move(index, choices[rng.below(choices.size)])
  }

  board
}

// Hints are tried with each choice of the level's ways as those that have been found.
fn expect_hints_agree(dealt: Design) {
  all_wins = every_win(dealt.puzzle)
  for choice in 0..(1 << dealt.wins.size) {
    var found = List<Board>()
    for at, win in dealt.wins {
      if (choice >> at) % 2 == 1 { found.push(win) }
    }

    expect_hints_agree_after(dealt, all_wins, found, trials: if choice == 0 { 60 } else { 12 })
  }
}

fn expect_hints_agree_after(dealt: Design, all_wins: [List<Place>], found: [Board], trials: Int) {
  known = found.map(win => bins_hit(dealt.puzzle, win.places()))
  unfound = all_wins.filter(win => not known.has(bins_hit(dealt.puzzle, win)))
  wins = if unfound.is_empty() { all_wins } else { unfound }
  var rng = random.new(1), kinds = Set<hints.Kind>()
  for trial in 0..trials {
    start = if trial % 3 == 0 {
      scattered(dealt.puzzle, trial)
    } else if trial % 6 == 1 and not found.is_empty() {
      found[rng.below(found.size)]
    } else {
      partly_right(dealt.puzzle, all_wins, edit rng)
    }

    var board = copy start
    for _ in 0..2 * board.pieces.size {
      hint = hints.for_board(dealt, board, found: found.map(win => way_of(win))) else break
      expect_sound(hint, board, wins)
      expect board.move(hint.index, hint.place)
      kinds.add(hint.kind)
    }

    // The hints have won, and no other win would have left more of the player's work in place.
    expect dealt.puzzle.is_won_by(board.beads())
    expect unfound.is_empty() or not known.has(bins_hit(dealt.puzzle, board.places()))
    expect count_staying(start, board.places()) == most_that_can_stay(start, wins)
  }

  if found.is_empty() {
    expect hints.Kind.all.filter(kind => not kinds.has(kind)) == []
  }
}

test "on every level, hints keep as many clusters in place as trying every arrangement can" {
  set_time_limit(120s)
  expect_hints_agree(levels.all[each(0..levels.all.size)].design)
}

test "so do the hints for a workshop puzzle of each kind" {
  set_time_limit(120s)
  made = recipe.Recipe { ..recipe.bell, has_layers: each(false, true), tips: each(false, true) }
  expect_hints_agree((made.level() else panic("it wasn't cut")).design)
}

import ./recipe
import ./sketch

// This puzzle has eight clusters, and far more arrangements than the search may try.
fn crowded() -> Puzzle {
  (recipe.from_id("curve-4555555-27")?.level() else panic("it wasn't cut")).design.puzzle
}

test "the search gives up at its limit, so that a hint can't hang the page" {
  // No row can be filled or overfilled, so the search never learns that it's hopeless.
  puzzle = Puzzle { ..crowded(), side_bins: sketch.plain_bins(List<Size>.filled(6, 8)) }
  board = puzzle.empty_board()
  var search = Search { puzzle, shapes: shapes_in_tray(board), start: proof_only(board), board }
  expect not search.choose_columns(Vacancies { bins: puzzle.bins.map(bin => bin.slots) })
  expect 40_000 < search.steps < 40_100
}

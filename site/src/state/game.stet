// The puzzle that's being played, and how its clusters are arranged.
import ../rules/levels

pub var level = levels.all[0]
pub var board = levels.all[0].design.puzzle.empty_board()

pub live puzzle = @level.design.puzzle

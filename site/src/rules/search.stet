// Looks for a way to win that leaves the clusters already in the frame where they are. It first
// chooses a turn and a column for each cluster, which settles the counts, and only then tries rows.
import ./board { Board }
import ./cluster { Bead, Cell, Color, Pose, Turn }
import ./puzzle { Puzzle }
import ./way { Way, avoids, way_of }

// The search gives up after this many steps, so that the page never hangs.
const step_limit = 40_000

// One turn of a cluster that's still in the tray. `left` is its first column, from the pivot.
data Shape { index: Size, turn: Turn, beads: List<Bead>, left: Int }

data Choice { index: Size, turn: Turn, column: Int }

// For each bin, the slots that no bead has been found for yet.
data Vacancies { bins: List<List<Color?>> }

// Returns a board that wins by a way that isn't avoided, or none if there's none or it took too
// long to find.
pub fn finish(puzzle: Puzzle, board: Board, avoided: [Way] = []) -> Board? {
  proved require puzzle.owns(board)
  claim if result is some(finished) { puzzle.is_solved_by(finished) and finished.builds_on(board) }
  claim if result is some(finished) { avoids(finished, avoided) }

  vacancies = try Vacancies { bins: puzzle.bins.map(bin => bin.slots) }.after(board.beads(), 0)
  var search = Search {
    puzzle,
    avoided,
    shapes: shapes_in_tray(board),
    start: proof_only(board),
    board,
  }

  if search.choose_columns(vacancies) { search.board } else { none }
}

spec fn is_in_tray(board: Board, index: Size) -> Bool {
  index < board.pieces.size and not board.pieces[index].is_in_frame()
}

fn shapes_in_tray(board: Board) -> List<Shape> {
  claim every shape in result { is_in_tray(board, shape.index) }

  var shapes = List<Shape>()
  for index, piece in board.pieces {
    if piece.is_in_frame() { continue }
    for turn in cluster.all_turns {
      shapes.push(Shape {
        index,
        turn,
        beads: piece.cluster.turned(turn),
        left: piece.cluster.bounds(turn).left,
      })
    }
  }

  shapes
}

// What's still vacant once these beads have dropped, moved right by `shift` columns. Returns none
// if there's no slot for one of them.
fn Vacancies.after(self, beads: [Bead], shift: Int) -> Vacancies? {
  var bins = @bins
  for bead in beads {
    column = bead.cell.x + shift
    if column >= bins.size { return none }
    edit slots = bins[column]
    slots.remove(slots.find(bead.color) else try slots.find(none))
  }

  Vacancies { bins }
}

type Search {
  puzzle: Puzzle,
  avoided: List<Way> = [],
  shapes: List<Shape>,
  start: ProofOnly<Board>,
  board: Board,
  plan: List<Choice> = [],
  steps: Int = 0,
}
  // Only the clusters that started in the tray are ever moved.
  claim every shape in @shapes { is_in_tray(@start, shape.index) }
  claim every choice in @plan { is_in_tray(@start, choice.index) }
  claim @puzzle.owns(@start) and @board.builds_on(@start)
  claim every method {
    @puzzle == old @puzzle and @avoided == old @avoided and @start == old @start
  }

// Some cluster has to begin at the first bin that's still short, since those before it are full.
fn Search.choose_columns(edit self, vacancies: Vacancies) -> Bool {
  claim if result { @puzzle.is_solved_by(@board) and avoids(@board, @avoided) }

  first_short = vacancies.bins.find_where(slots => not slots.is_empty()) else return @try_plan()
  for at in 0..@shapes.size {
    choice = Choice {
      index: @shapes[at].index,
      turn: @shapes[at].turn,
      column: first_short - @shapes[at].left,
    }

    if @plan.any(earlier => earlier.index == choice.index) { continue }
    if not @take_step() { return false }
    rest = vacancies.after(@shapes[at].beads, choice.column) else continue
    @plan.push(choice)
    if @choose_columns(rest) { return true }
    @plan.pop()
  }

  false
}

// Rows don't change a way, so if the first that win give an avoided one, no others are tried.
fn Search.try_plan(edit self) -> Bool {
  claim if result { @puzzle.is_solved_by(@board) and avoids(@board, @avoided) }

  if not @choose_rows(0) { return false }
  if not @avoided.has(way_of(@board)) { return true }
  for choice in @plan { @board.move(choice.index, :tray(0)) }
  false
}

fn Search.choose_rows(edit self, placed: Size) -> Bool {
  claim if result { @puzzle.is_solved_by(@board) }

  if placed == @plan.size { return @puzzle.is_won_by(@board.beads()) }
  choice = @plan[placed]
  for y in reverse 0..@puzzle.frame.height {
    if not @take_step() { break }
    pose = Pose { pivot: Cell { x: choice.column, y }, turn: choice.turn }
    if @board.move(choice.index, :frame(pose))
        and not @overfills_a_row()
        and @choose_rows(placed + 1) {
      return true
    }
  }

  @board.move(choice.index, :tray(0))
  false
}

fn Search.overfills_a_row(self) -> Bool {
  @puzzle.pour(@board.beads(), :sideways).any(landing => landing.outcome is :over(_))
}

fn Search.take_step(edit self) -> Bool {
  @steps += 1
  @steps <= step_limit
}

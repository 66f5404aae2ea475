import ./cluster { Cell, Pose, Turn }
import ./helpers { scattered }

// The smallest level has three clusters, in a frame that's five by four.
fn small_level() -> Level { levels.find("tipping") else panic("no such level") }

fn answered() -> Round {
  Round(small_level(), small_level().design.answer.places(), is_helped: false)
}

test "a winning arrangement is only judged once it has been released" {
  var round = answered()
  round.judge()
  expect round.phase == :arranging
  round.release()
  expect round.phase == :pouring
  round.judge()
  expect round.phase == :won
}

test "a miss can't be mended between its release and its verdict" {
  var round = answered()
  expect round.move(0, :tray(0))
  round.release()
  round.undo()
  expect not round.move(0, answered().board.pieces[0].place)
  round.judge()
  expect round.phase == :missed
  round.glue_again()
  round.undo()
  expect round.board == answered().board
}

type Index = Size where it < 3
type Near = Int where 0 <= it <= 4

type Step =
  | place(Index, Near, Near, Turn)
  | place_rightly(Index)
  | to_tray(Index, Turn)
  | clear
  | rearrange(seed: u8, is_helped: Bool)
  | choose(seed: u8)
  | receive(seed: u8)
  | receive_the_same
  | hint
  | undo
  | redo
  | release
  | judge
  | glue_again

// The model keeps every board that it has had, and knows which of them is showing. For each, it
// knows whether there was help when it was last on show.
data Model {
  boards: List<Board>,
  helped: List<Bool> = [false],
  at: Size = 0,
  phase: Phase = :arranging,
}

fn Model.set_help(edit self, is_helped: Bool) {
  if @phase == :arranging {
    @helped[@at] = is_helped and not @boards[@at].beads().is_empty()
  }
}

fn Model.go_to(edit self, at: Int) {
  if @phase != :arranging or not 0 <= at < @boards.size { return }
  is_helped = @helped[@at] or @helped[at]
  @at = at
  @set_help(is_helped)
}

fn Model.change(edit self, make_change: fn(edit Board)) {
  var next = @boards[@at]
  make_change(edit next)
  if @phase != :arranging or next == @boards[@at] { return }
  @boards.truncate(@at + 1)
  @boards.push(next)
  @helped.truncate(@at + 1)
  @helped.push(false)
  @go_to(@at + 1)
}

fn move_both(edit round: Round, edit model: Model, index: Index, place: Place) {
  _ = round.move(index, place)
  model.change((edit board) => board.move(index, place))
}

test "a round agrees with a plain list of its boards and their help" (steps: List<Step>) {
  var round = answered(), model = Model { boards: [answered().board] }
  dealt = small_level().design
  for step in steps {
    match step {
      :place(index, x, y, turn) =>
        move_both(edit round, edit model, index, :frame(Pose { pivot: Cell { x, y }, turn }))
      :place_rightly(index) =>
        move_both(edit round, edit model, index, dealt.answer.pieces[index].place)
      :to_tray(index, turn) => move_both(edit round, edit model, index, :tray(turn))
      :clear => {
        round.clear()
        model.change((edit board) => board.clear())
      }
      :rearrange(seed, is_helped) => {
        elsewhere = scattered(dealt.puzzle, seed)
        round.rearrange(elsewhere.places(), is_helped)
        model.change((edit board) => board = elsewhere)
        model.set_help(is_helped)
      }
      :choose(seed) => {
        chosen = scattered(dealt.puzzle, seed)
        round.choose(chosen.places())
        model.change((edit board) => board = chosen)
        model.set_help(true)
      }
      :receive(seed) => {
        shared = scattered(dealt.puzzle, seed)
        _ = round.receive(sharing.write(shared))
        if shared != model.boards[model.at] {
          model.change((edit board) => board = shared)
          model.set_help(true)
        }
      }
      :receive_the_same => _ = round.receive(sharing.write(model.boards[model.at]))
      :hint => {
        _ = round.take_hint([])
        if hints.for_board(dealt, model.boards[model.at]) is some(hint) {
          model.change((edit board) => board.move(hint.index, hint.place))
          model.set_help(true)
        }
      }
      :undo => {
        round.undo()
        model.go_to(model.at - 1)
      }
      :redo => {
        round.redo()
        model.go_to(model.at + 1)
      }
      :release => {
        round.release()
        has_beads = not model.boards[model.at].beads().is_empty()
        if model.phase == :arranging and has_beads { model.phase = :pouring }
      }
      :judge => {
        round.judge()
        wins = dealt.puzzle.is_won_by(model.boards[model.at].beads())
        if model.phase == :pouring {
          model.phase = if wins { :won } else { :missed }
        }
      }
      :glue_again => {
        round.glue_again()
        model.phase = :arranging
      }
    }

    expect round.board == model.boards[model.at] and round.phase == model.phase
    expect round.is_helped == model.helped[model.at]
    expect round.can_undo() == (model.at > 0)
    expect round.can_redo() == (model.at + 1 < model.boards.size)
  }
}

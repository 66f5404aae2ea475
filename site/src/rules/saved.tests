import ./helpers { scattered, undo_all }
import ./levels
import ./sharing

type Tab = Size where it < 2

// There are few seeds, so that links often repeat. Seed 0 gives my own arrangement.
type Seed = Int where 0 <= it <= 2
type Step = link(Seed) | untouched_link | undo | redo | reload

test "no link, Undo or Redo loses my own arrangement, however much a tab has slept through" (
  steps: List<(Tab, Step)>,
) {
  level = levels.all[0]
  mine = scattered(level.design.puzzle, 0).places()
  var saved = Saved()
  saved.note_arrangement(Round(level, mine, is_helped: false))
  var rounds = [saved.reopen(level), saved.reopen(level)]
  for (tab, step) in steps {
    edit round = rounds[tab]
    if step is not :undo | :redo or not round.follow(saved.bookmark(level.id)) {
      round = saved.reopen(level)
    }

    match step {
      :link(seed) => expect round.receive(sharing.write(scattered(level.design.puzzle, seed)))
      :untouched_link => expect round.receive(sharing.write(level.design.puzzle.empty_board()))
      :undo => round.undo()
      :redo => round.redo()
      :reload => {}
    }

    saved.note_arrangement(round)
    expect undo_all(round)[0] == mine and undo_all(saved.reopen(level))[0] == mine

    // Only my own arrangement can ever be unhelped, and so earn a star.
    expect round.is_helped or round.board.is_empty() or round.board.places() == mine
  }
}

// What's kept in the browser: which levels are solved, and how each was left. The fields are
// private, so the page can only mark a level as solved by showing the round that won it.
import json { Json }
import ./board { Place }
import ./bookmark { Bookmark }
import ./levels { Level }
import ./replaced { Replaced }
import ./round { Round, resume }

// A level's bookmark is spread over `arrangements`, `unhelped` and `replaced`, since that's the
// layout that people's browsers have.
pub type Saved {
  solved: List<Text> = [],
  arrangements: Map<Text, List<Place>> = Map(),
  // An earlier version of the page leaves this out, so whatever it saves counts as helped.
  unhelped: Set<Text> = Set(),
  replaced: Map<Text, Replaced> = Map(),
  pub readonly last_level: Text = "",
}
  claim every method except [note_win] { @solved == old @solved }
  claim every method except [note_arrangement] {
    @arrangements == old @arrangements and @unhelped == old @unhelped and @replaced == old @replaced
  }

pub Saved is Json { replaced as "displaced" }

pub fn Saved.new() -> Saved {
  claim result.solved.is_empty()

  Saved {}
}

pub fn Saved.is_solved(self, id: Str) -> Bool { @solved.has(id) }

pub fn Saved.bookmark(self, id: Str) -> Bookmark {
  Bookmark {
    places: @arrangements.get(id) else [],
    is_helped: not @unhelped.has(id),
    replaced: @replaced.get(id) else [],
  }
}

// Opens a level as it was left.
pub fn Saved.reopen(self, take level: Level) -> Round {
  claim result.level == old level and result.phase == :arranging
  claim result.is_helped == (@bookmark(result.level.id).is_helped and not result.board.is_empty())
  claim result.replaced == @bookmark(result.level.id).replaced

  resume(level, @bookmark(level.id))
}

pub fn Saved.note_visit(edit self, id: Str) { @last_level = id }

pub fn Saved.note_arrangement(edit self, round: Round) {
  claim @bookmark(round.level.id) == round.bookmark()
  claim every other: Text {
    other == round.level.id or @bookmark(other) == old @bookmark(other)
  }

  if round.replaced.is_empty() {
    @replaced.swap_remove(round.level.id)
  } else {
    @replaced[round.level.id] = round.replaced
  }

  @arrangements[round.level.id] = round.board.places()
  if round.is_helped {
    @unhelped.swap_remove(round.level.id)
  } else {
    @unhelped.add(round.level.id)
  }
}

// Does nothing unless the round has been won.
pub fn Saved.note_win(edit self, round: Round) {
  claim if round.phase == :won { @solved.has(round.level.id) }

  // No win is ever lost, and none is given without a release of beads that win that very level.
  claim every id in old @solved { @solved.has(id) }
  claim every id in @solved {
    (old @solved).has(id)
      or (id == round.level.id
        and round.phase == :won
        and round.level.design.puzzle.is_solved_by(round.board))
  }

  if round.phase == :won and not @solved.has(round.level.id) { @solved.push(round.level.id) }
}

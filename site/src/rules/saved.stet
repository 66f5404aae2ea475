// What's kept in the browser: which levels are solved, and how each was left. The fields are
// private, so the page can only mark a level as solved by showing the round that won it.
import json { Json }
import ./board { Place }
import ./levels { Level }
import ./replaced { Replaced }
import ./round { Round, resume }

pub type Saved {
  solved: List<Text> = [],
  arrangements: Map<Text, List<Place>> = Map(),
  // An earlier version of the page leaves this out, so whatever it saves counts as helped.
  unhelped: Set<Text> = Set(),
  replaced: Map<Text, Replaced> = Map(),
  pub readonly last_level: Text = "",
}
  claim every method except [note_win] { @solved == old @solved }
  claim every method except [note_arrangement] {
    @arrangements == old @arrangements and @unhelped == old @unhelped
  }
  claim every method except [note_arrangement] { @replaced == old @replaced }

// People's browsers have it under this name already.
pub Saved is Json { replaced as "displaced" }

pub fn Saved.new() -> Saved {
  claim result.solved.is_empty()

  Saved {}
}

pub fn Saved.is_solved(self, id: Str) -> Bool { @solved.has(id) }

pub fn Saved.arrangement(self, id: Str) -> List<Place> { @arrangements.get(id) else [] }

pub fn Saved.is_helped(self, id: Str) -> Bool { not @unhelped.has(id) }

pub fn Saved.replaced_on(self, id: Str) -> Replaced { @replaced.get(id) else [] }

// Opens a level as it was left. What links have replaced is there to undo back to, since a reload
// or a second link would otherwise lose it.
pub fn Saved.reopen(self, take level: Level) -> Round {
  claim result.level == old level and result.phase == :arranging
  claim result.is_helped == (@is_helped(result.level.id) and not result.board.is_empty())
  claim result.replaced == @replaced_on(result.level.id)

  resume(level, @replaced_on(level.id), @arrangement(level.id), @is_helped(level.id))
}

pub fn Saved.note_visit(edit self, id: Str) { @last_level = id }

pub fn Saved.note_arrangement(edit self, round: Round) {
  claim @arrangement(round.level.id) == round.board.places()
  claim @is_helped(round.level.id) == round.is_helped
  claim @replaced_on(round.level.id) == round.replaced
  claim every other: Text {
    other == round.level.id
      or (@arrangement(other) == old @arrangement(other)
        and @is_helped(other) == old @is_helped(other)
        and @replaced_on(other) == old @replaced_on(other))
  }

  if round.replaced.is_empty() {
    @replaced.swap_remove(round.level.id)
  } else {
    @replaced[round.level.id] = round.replaced
  }

  @arrangements[round.level.id] = round.board.places()
  if round.is_helped {
    @unhelped.swap_remove(round.level.id)
  } else {
    @unhelped.add(round.level.id)
  }
}

// Does nothing unless the round has been won.
pub fn Saved.note_win(edit self, round: Round) {
  claim if round.phase == :won { @solved.has(round.level.id) }

  // No win is ever lost, and none is given without a release of beads that win that very level.
  claim every id in old @solved { @solved.has(id) }
  claim every id in @solved {
    (old @solved).has(id)
      or (id == round.level.id
        and round.phase == :won
        and round.level.design.puzzle.is_solved_by(round.board))
  }

  if round.phase == :won and not @solved.has(round.level.id) { @solved.push(round.level.id) }
}

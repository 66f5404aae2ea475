// What's kept in the browser: which levels are solved, and how each was left. The fields are
// private, so the page can only mark a level as solved by showing the round that won it.
import json { Json }
import ./board { Place }
import ./round { Round }

pub type Saved {
  solved: List<Text> = [],
  arrangements: Map<Text, List<Place>> = Map(),
  pub readonly last_level: Text = "",
}
  claim every method except [note_win] { @solved == old @solved }
  claim every method except [note_arrangement] { @arrangements == old @arrangements }

pub Saved is Json

pub fn Saved.new() -> Saved {
  claim result.solved.is_empty()

  Saved {}
}

pub fn Saved.is_solved(self, id: Str) -> Bool { @solved.has(id) }

pub fn Saved.arrangement(self, id: Str) -> List<Place> { @arrangements.get(id) else [] }

pub fn Saved.note_visit(edit self, id: Str) { @last_level = id }

pub fn Saved.note_arrangement(edit self, id: Str, places: [Place]) {
  claim @arrangement(id) == places
  claim every other: Text {
    other == id or @arrangement(other) == old @arrangement(other)
  }

  @arrangements[id] = places
}

// Does nothing unless the round has been won.
pub fn Saved.note_win(edit self, round: Round) {
  claim if round.phase == :won { @solved.has(round.level.id) }

  // No win is ever lost, and none is given without a release of beads that win that very level.
  claim every id in old @solved { @solved.has(id) }
  claim every id in @solved {
    (old @solved).has(id)
      or (id == round.level.id
        and round.phase == :won
        and round.level.design.puzzle.is_solved_by(round.board))
  }

  if round.phase == :won and not @solved.has(round.level.id) { @solved.push(round.level.id) }
}

// What's kept in the browser: which levels are solved, and how each was left.
import json { Json }
import storage
import ../rules/board { Place }
import ../rules/levels { Level }

data Saved {
  solved: List<Text> = [],
  arrangements: Map<Text, List<Place>> = Map(),
  last_level: Text = "",
}

Saved is Json

live store = storage.slot("bell-curve", Saved {})

pub live last_level = @store.value.last_level
pub live solved_count = levels.all.count(level => is_solved(level.id))

pub fn is_solved(id: Str) -> Bool { @store.value.solved.has(id) }

pub fn arrangement(id: Str) -> List<Place> { @store.value.arrangements.get(id) else [] }

// The next level that isn't solved, going round to the first if it has to.
pub fn next_unsolved(after: Str) -> Level? {
  start = (levels.all.find_where(level => level.id == after) else -1) + 1
  (levels.all[start..] + levels.all[..start]).first_where(level => not is_solved(level.id))
}

pub fn note_visit(id: Str) { @store.change(saved => saved.last_level = id) }

pub fn note_arrangement(id: Str, places: [Place]) {
  @store.change(saved => saved.arrangements[id] = places)
}

pub fn note_win(id: Str) {
  @store.change(saved => if not saved.solved.has(id) { saved.solved.push(id) })
}

// What links have replaced, which is kept so that opening one never costs anyone their own work.
import ./board { Place }

// The arrangements that links have replaced since the latest change of any other kind, oldest
// first.
pub type Replaced = List<List<Place>>

// What kind of step led to an arrangement. `undone` is the kind of step that takes it back.
pub table Cause | undone: Cause {
  move          | :move
  link          | :link_undone
  link_undone   | :link
}

// What's kept after a step from one arrangement to another.
pub fn replaced_after(take kept: Replaced, cause: Cause, from: [Place], to: [Place]) -> Replaced {
  match cause {
    :move => kept.clear()
    :link => if not is_untouched(from) { kept.push(from) }
    :link_undone => if kept.find_last_where(places => places == to) is some(at) {
      kept.truncate(at)
    }
  }

  kept
}

// An arrangement with nothing moved or turned is nobody's work.
pub fn is_untouched(places: [Place]) -> Bool { places.all(place => place == :tray(0)) }

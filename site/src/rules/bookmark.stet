// How a level was left. It's all that a reload or another tab gets to know of a round.
import ./board { Place }
import ./replaced { Cause, Replaced, replaced_after }

// One that's read from the browser may have any places at all, or none.
pub data Bookmark { places: List<Place>, is_helped: Bool, replaced: Replaced }

// The kind of step that another tab took from here to `next`, or none if it may have undone several
// links. A save doesn't say, but each kind leaves its mark on what's replaced.
//
// A move has to be tried last. Its mark is that nothing is kept, which is also so once the first
// link has been undone. If that were taken for a move, an Undo in this tab would bring the link's
// arrangement back with nothing kept behind it.
pub fn Bookmark.cause_of(self, next: Bookmark) -> Cause? {
  // A link adds the arrangement that was here to what's kept.
  if next.replaced == replaced_after(@replaced, :link, @places, next.places) { return :link }

  // Undoing a link is the same from the other side: opening it again would lead back here.
  if @replaced == replaced_after(next.replaced, :link, next.places, @places) { return :link_undone }

  // An arrangement that's kept here may have been reached by Undos, so it mustn't pass for a move.
  if @replaced.has(next.places) { none } else { :move }
}

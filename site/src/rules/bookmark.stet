// How a level was left. It's all that a reload or another tab gets to know of a round.
import ./board { Place }
import ./replaced { Replaced }

// One that's read from the browser may have any places at all, or none.
pub data Bookmark { places: List<Place>, is_helped: Bool, replaced: Replaced }

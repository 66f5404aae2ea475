// The list of levels. The levels themselves are in chapters/.
import ./board { Frame }
import ./chapters/curves
import ./chapters/layers
import ./chapters/tipping
import ./design { Design }
import ./sketch

pub table Chapter | title: Str {
  curves          | "Curves"
  layers          | "Layers"
  sideways        | "Sideways"
  workshop        | "Workshop"
}

// A level's id is its address, and the key of its saved progress, so it mustn't change.
pub data Level { key id: Text, chapter: Chapter, title: Text, note: Text, design: Design }

pub const all: List<Level> = curves.in_order() + layers.in_order() + tipping.in_order()

pub fn find(id: Str) -> Level? { all.first_where(level => level.id == id) }

pub fn heading(level: Level) -> Text {
  index = all.find_where(other => other.id == level.id) else return level.chapter.title
  "{level.chapter.title} · {index + 1} of {all.size}"
}

// A level is written as the heap that it asks for, and one arrangement that gives it. In that
// arrangement, each letter is a cluster, and one that's drawn beside the frame is a spare.
pub fn drawn(heap: Str, answer: Str, sideways: List<Size>? = none) -> Design {
  bins = sketch.bins_from(heap)
  frame = Frame { width: bins.size, height: answer.lines().size }
  marked = "abcdefgh".bytes.map(letter => sketch.cells_marked(answer, letter))
  groups = marked.filter(group => not group.is_empty())
  side_bins = sideways.map(heights => sketch.plain_bins(heights))
  var made =
    design.from_answer(frame, groups, bins, side_bins) else panic("a level's answer has to win")
  made.list_ways()
  made
}

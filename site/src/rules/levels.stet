// The levels. Each is written as the heap that it asks for, and one arrangement that gives it. In
// that arrangement, each letter is a cluster, and one that's drawn beside the frame is a spare.
import ./board { Frame }
import ./design { Design }
import ./sketch

pub table Chapter | title: Str {
  curves          | "Curves"
}

// A level's id is its address, and the key of its saved progress, so it mustn't change.
pub data Level { key id: Text, chapter: Chapter, title: Text, note: Text, design: Design }

pub const all: List<Level> = curves()

pub fn find(id: Str) -> Level? { all.first_where(level => level.id == id) }

pub fn heading(level: Level) -> Text {
  index = all.find_where(other => other.id == level.id) else return level.chapter.title
  "{level.chapter.title} · {index + 1} of {all.size}"
}

fn drawn(heap: Str, answer: Str) -> Design {
  bins = sketch.bins_from(heap)
  frame = Frame { width: bins.size, height: answer.lines().size }
  groups = "abcdefgh".bytes.map(letter => sketch.cells_marked(answer, letter))
  design.from_answer(frame, groups.filter(group => not group.is_empty()), bins, none)
}

fn curves() -> List<Level> {
  [
    Level {
      id: "bell",
      chapter: :curves,
      title: "The Bell Curve",
      note: "Chance builds this shape all by itself. You'll have to do it on purpose.",
      design: drawn(
        """
          ...o...
          ..ooo..
          ..ooo..
          .ooooo.
          ooooooo
          """,
        """
          ..aa...
          ..aaa..
          bbb.c..
          .bddccc
          ...d.c.
          ...dd..
          """,
      ),
    },
    Level {
      id: "dice",
      chapter: :curves,
      title: "Two Dice",
      note: "Two four-sided dice can total five in four ways, but eight in only one.",
      design: drawn(
        """
          ...o...
          ..ooo..
          .ooooo.
          ooooooo
          """,
        """
          ..bbb..
          ...db..
          ccdd.aa
          .ccdaa.
          .......
          """,
      ),
    },
    Level {
      id: "tail",
      chapter: :curves,
      title: "The Long Tail",
      note: "Most waits are short, and a few go on and on.",
      design: drawn(
        """
          oo.....
          ooo....
          ooo....
          ooooo..
          ooooooo
          """,
        """
          aaaa...
          bba....
          bb.....
          cbcdddd
          ccc.d..
          """,
      ),
    },
    Level {
      id: "peaks",
      chapter: :curves,
      title: "Twin Peaks",
      note: "Two humps often mean that two crowds were measured as one.",
      design: drawn(
        """
          ..o......
          ..o...o..
          .ooo.ooo.
          .ooo.ooo.
          ooooooooo
          """,
        """
          .cc...aaa
          ..cc..aa.
          ..c..d...
          eeedddbb.
          .eed.bb..
          """,
      ),
    },
    Level {
      id: "bathtub",
      chapter: :curves,
      title: "The Bathtub",
      note: "Machines fail most when they're new or worn out. One cluster here is a spare.",
      design: drawn(
        """
          o......o
          o......o
          oo....oo
          ooo..ooo
          oooooooo
          """,
        """
          bb..eeee
          b.....ee  .c.
          bbb....d  ccc
          aaaa.ddd
          a......d
          """,
      ),
    },
  ]
}

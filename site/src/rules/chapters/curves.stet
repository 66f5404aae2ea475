// The first chapter, in which only the heights matter.
import ../levels { Level, drawn }

pub fn in_order() -> List<Level> {
  [
    Level {
      id: "bell",
      chapter: :curves,
      title: "The Bell Curve",
      note: "Chance builds this shape all by itself. You'll have to do it on purpose.",
      design: drawn(
        """
          ...o...
          ..ooo..
          ..ooo..
          .ooooo.
          ooooooo
          """,
        """
          ..aa...
          ..aaa..
          bbb.c..
          .bddccc
          ...d.c.
          ...dd..
          """,
      ),
    },
    Level {
      id: "dice",
      chapter: :curves,
      title: "Two Dice",
      note: "Two four-sided dice can total five in four ways, but eight in only one.",
      design: drawn(
        """
          ...o...
          ..ooo..
          .ooooo.
          ooooooo
          """,
        """
          ..bbb..
          ...db..
          ccdd.aa
          .ccdaa.
          .......
          """,
      ),
    },
    Level {
      id: "tail",
      chapter: :curves,
      title: "The Long Tail",
      note: "Most waits are short, and a few go on and on.",
      design: drawn(
        """
          oo.....
          ooo....
          ooo....
          ooooo..
          ooooooo
          """,
        """
          aaaa...
          bba....
          bb.....
          cbcdddd
          ccc.d..
          """,
      ),
    },
    Level {
      id: "peaks",
      chapter: :curves,
      title: "Twin Peaks",
      note: "Two humps often mean that two crowds were measured as one.",
      design: drawn(
        """
          ..o......
          ..o...o..
          .ooo.ooo.
          .ooo.ooo.
          ooooooooo
          """,
        """
          .cc...aaa
          ..cc..aa.
          ..c..d...
          eeedddbb.
          .eed.bb..
          """,
      ),
    },
    Level {
      id: "bathtub",
      chapter: :curves,
      title: "The Bathtub",
      note: "Machines fail most when they're new or worn out. One cluster here is a spare.",
      design: drawn(
        """
          o......o
          o......o
          oo....oo
          ooo..ooo
          oooooooo
          """,
        """
          bb..eeee
          b.....ee  .c.
          bbb....d  ccc
          aaaa.ddd
          a......d
          """,
      ),
    },
  ]
}

// The third chapter, in which the same arrangement is poured upright and then sideways. A level's
// `sideways` has the heights of the second profile, starting from the frame's bottom row.
import ../levels { Level, drawn }

pub fn in_order() -> List<Level> {
  [
    Level {
      id: "tipping",
      chapter: :sideways,
      title: "Tipping Point",
      note: "Now the frame pours twice: upright, then tipped on its side. So the rows count too.",
      design: drawn(
        """
          ..o..
          .ooo.
          .ooo.
          ooooo
          """,
        """
          cca..
          .caa.
          .cba.
          ..bbb
          """,
        sideways: [3, 3, 3, 3],
      ),
    },
    Level {
      id: "stairs",
      chapter: :sideways,
      title: "Staircase",
      note: "A steady climb from the front, and a sharp peak from the side.",
      design: drawn(
        """
          ....o
          ...oo
          ..ooo
          .oooo
          ooooo
          """,
        """
          ...aa
          .b.aa
          bbbba
          ..ccc
          ..c.c
          """,
        sideways: [2, 3, 5, 3, 2],
      ),
    },
    Level {
      id: "valley",
      chapter: :sideways,
      title: "Hill and Valley",
      note: "Whether it's a dip or a rise depends on how you hold it.",
      design: drawn(
        """
          o....o
          oo..oo
          oooooo
          oooooo
          """,
        """
          c.....
          cc...a
          cb.aaa
          bbba.d
          ..b.dd
          ....d.
          """,
        sideways: [1, 3, 5, 5, 3, 1],
      ),
    },
    Level {
      id: "both",
      chapter: :sideways,
      title: "Normal Both Ways",
      note: "One cloud of beads, with the same bell for each of its shadows.",
      design: drawn(
        """
          ..oo..
          ..oo..
          .oooo.
          oooooo
          oooooo
          """,
        """
          ..cc..
          ccc...
          dddd.b
          .dbbbb
          ..aaa.
          ...aa.
          """,
        sideways: [2, 3, 5, 5, 3, 2],
      ),
    },
    Level {
      id: "finale",
      chapter: :sideways,
      title: "The Central Limit",
      note: "Add up enough small chances, and a bell appears. This one has layers, and tips too.",
      design: drawn(
        """
          ...Y...
          ..YYY..
          .YRRRY.
          .RRRRR.
          VVVVVVV
          VVVVVVV
          """,
        """
          ..aa...
          .faddd.
          ffaabdc
          ffebbcc
          .eeebc.
          ...eb..
          """,
        sideways: [2, 5, 7, 7, 5, 2],
      ),
    },
  ]
}

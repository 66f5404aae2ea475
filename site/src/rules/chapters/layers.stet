// The second chapter, in which each bin asks for its colors in order.
import ../levels { Level, drawn }

pub fn in_order() -> List<Level> {
  [
    Level {
      id: "snowcap",
      chapter: :layers,
      title: "Snowcap",
      note: "Now color counts. Beads keep their order, so the snow has to start above the grass.",
      design: drawn(
        """
          ...W...
          ..WWW..
          ..GGG..
          .GGGGG.
          GGGGGGG
          """,
        """
          ...d...
          ..dddd.
          ..c....
          ..ccc..
          .aabc..
          aa.bbbb
          """,
      ),
    },
    Level {
      id: "sigma",
      chapter: :layers,
      title: "One Sigma",
      note: "About two thirds of a bell lies within one standard deviation of its middle.",
      design: drawn(
        """
          ....Y....
          ...YYY...
          ...YYY...
          ..BYYYB..
          VBBYYYBBV
          """,
        """
          ..eee....
          ....ecaaa
          ....cca..
          ...ddc...
          ...bdd...
          bbbb.....
          """,
      ),
    },
    Level {
      id: "sunrise",
      chapter: :layers,
      title: "Sunrise",
      note: "Sea first, then sun. Turn a cluster over, and its colors land the other way up.",
      design: drawn(
        """
          ..YYY..
          .YYYYY.
          BBBBBBB
          BBBBBBB
          """,
        """
          .....d.
          .cccadd
          ccaaa.d
          ..bae..
          bbbeee.
          """,
      ),
    },
    Level {
      id: "heart",
      chapter: :layers,
      title: "Hidden Heart",
      note: "The flattest curve of all, with something inside it.",
      design: drawn(
        """
          WRWRW
          RRRRR
          RRRRR
          WRRRW
          WWRWW
          """,
        """
          dddbb
          dedbb
          eeecb
          eaccc
          aaaac
          .....
          """,
      ),
    },
    Level {
      id: "rainbow",
      chapter: :layers,
      title: "Rainbow",
      note: "Four curves, each resting on the one below.",
      design: drawn(
        """
          ...R...
          ..RYR..
          .RYGYR.
          RYGBGYR
          YGBBBGY
          """,
        """
          ..bbb..
          ...bbd.
          eeee.dd
          .e.ec.d
          aaaccc.
          ..a....
          """,
      ),
    },
  ]
}

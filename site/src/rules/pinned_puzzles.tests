// Whoever opens a workshop link gets the very same puzzle, however long ago it was shared. The
// answers here are what the links gave when they were first made. If a change fails one of these
// tests, it has changed other people's puzzles, so mend the change and not the answer.
import codec
import sha256
import ./cluster { Cell, Cluster }
import ./levels
import ./pour { Bin }
import ./puzzle { Puzzle }
import ./recipe

// A cluster's rows, with a "/" between them. Each bead is its color's initial, and the pivot is a
// capital, since a saved arrangement says where that is.
fn picture_of(glued: Cluster) -> Text {
  bounds = glued.bounds(0)
  var picture = ""
  for y in bounds.top..=bounds.bottom {
    if y > bounds.top { picture.add("/") }
    for x in bounds.left..=bounds.right {
      bead = glued.beads.first_where(each => each.cell == Cell { x, y })
      mark = bead?.color.name.first_bytes(1) else "."
      picture.add(if x == 0 and y == 0 { mark.upper_ascii() } else { mark })
    }
  }

  picture
}

// Each bin from the bottom up, with an "o" for a slot that takes any color.
fn row_of(bins: [Bin]) -> Text {
  bins.map(bin => bin.slots.map(slot => slot?.name.first_bytes(1) else "o").join("")).join(",")
}

fn lines_of(dealt: Puzzle) -> List<Text> {
  [
    "{dealt.frame.width} by {dealt.frame.height}",
    dealt.clusters.map(glued => picture_of(glued)).join(" "),
    row_of(dealt.bins),
    dealt.side_bins.map(bins => row_of(bins)) else "doesn't tip",
  ]
}

fn opened_by(link: Str) -> List<Text> {
  level = recipe.from_id(link)?.level() else return ["refused"]
  lines_of(level.design.puzzle)
}

fn digest_of(lines: [Text]) -> Text { codec.hex(sha256.sha256(lines.join("\n"))[..8]) }

// Four hundred links, of every kind, with curves and seeds from all over their ranges.
fn many_links() -> List<Text> {
  List.filled_by(400, number => {
    heights = List.filled_by(7, column => "{number * 7919 / 5.pow(column) % 5 + 1}").join("")
    kind = ["", "-layers", "-tips", "-layers-tips"][number % 4]
    "curve-{heights}{kind}-{number * 251 % 100_000}"
  })
}

test "plain links give the same clusters, in the same order and at the same turns" {
  expect opened_by("curve-1245421-2")[1] == "cc/.C/.c/.c .s./sSs/s.. a./a./A./aa .j./jJj"
  expect opened_by("curve-1245421-3")[1] == ".c/.c/.C/cc ..s/sSs .a/aA/.a/.a jJjj/j..."
  expect opened_by("curve-3455543-1")[1]
    == "cC./.cc ss/Ss/s. .a./.A./aaa jjJj/..j. vv../.Vvv r./r./R./rr"
}

test "a link goes on giving the same clusters" {
  clusters = recipe.from_id("curve-1245421-7")?.level()?.design.puzzle.clusters else []
  expect clusters.map(glued => glued.column_counts(0)) == [[1, 3, 1], [1, 2, 1], [3, 2], [1, 3, 1]]
}

test "a link with layers gives the same color to every bead and slot" {
  expect opened_by("curve-1245421-layers-7") == [
    "7 by 6",
    ".ac/.A./ja. sA./.cc .c/Ca/c./c. .j./.Ss/jv.",
    "c,ac,sjac,vsjac,sjac,ac,c",
    "doesn't tip",
  ]
}

test "a link that tips gives the same second profile" {
  expect opened_by("curve-5432231-tips-99999") == [
    "7 by 6",
    "c./c./Cc/.c ss/.S/.s/.s a../aAa/..a .jj/jJj",
    "ooooo,oooo,ooo,oo,oo,ooo,o",
    "ooo,oo,oo,ooo,ooooo,ooooo",
  ]
}

test "links that are at the cutter's limits go on opening" {
  // This one is cut at the very last attempt.
  expect opened_by("curve-1151535-66")[1] == "cCc/.c. ss/S./s. .a./aAa ..j/jJj vv/.V/vv"

  // This one fills the tray.
  expect opened_by("curve-4555555-layers-tips-27")[1]
    == "sja/.V./.s. aa./cCc js/.J/.s cc/.A/.j .ca/cA. v./V./vs vv/S./j. s./Ja/.j"
}

test "a link to a curve that only some seeds cut gives the same puzzle" {
  expect opened_by("curve-3353124-2") == [
    "7 by 6",
    "cCc/.c. ss/S./s./s. .a/aA/.a jJj/j.. .v/.V/vv",
    "ooo,ooo,ooooo,ooo,o,oo,oooo",
    "doesn't tip",
  ]
}

test "four hundred links of every kind give the same puzzles" {
  set_time_limit(120s)
  opened = many_links().map(link => opened_by(link))
  expect opened.count(lines => lines == ["refused"]) == 44
  expect digest_of(opened.flat_map(lines => lines)) == "919cfa9ea5770faf"
}

// Wins and arrangements are saved under these ids, and an arrangement only suits its own clusters.
test "the fifteen levels keep their ids and their puzzles" {
  expect levels.all.map(level => level.id) == [
    "bell", "dice", "tail", "peaks", "bathtub", "snowcap", "sigma", "sunrise", "heart", "rainbow",
    "tipping", "stairs", "valley", "both", "finale",
  ]
  expect digest_of(levels.all.flat_map(level => lines_of(level.design.puzzle)))
    == "940696d8052c136e"
}

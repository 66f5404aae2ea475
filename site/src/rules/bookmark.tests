import ./helpers { at }

const untouched: List<Place> = [:tray(0)]
const mine: List<Place> = [:tray(1)]
const first_link: List<Place> = [:tray(2)]
const second_link: List<Place> = [:tray(3)]

fn left(places: List<Place>, over: Replaced = []) -> Bookmark {
  Bookmark { places, is_helped: false, replaced: over }
}

test "a link is told by what it adds to what's kept, which is nothing if I hadn't begun" {
  expect left(mine).cause_of(left(first_link, over: [mine])) == :link
  expect left(untouched, over: [mine]).cause_of(left(first_link, over: [mine])) == :link
}

test "undoing the first link isn't taken for a move, though both leave nothing kept" {
  linked = left(first_link, over: [mine])
  expect linked.cause_of(left(mine)) == :link_undone
  expect linked.cause_of(left([at(1, 1)])) == :move
}

test "undoing two links isn't taken for any one step" {
  linked = left(second_link, over: [mine, first_link])
  expect linked.cause_of(left(first_link, over: [mine])) == :link_undone
  expect linked.cause_of(left(mine)) is none
}

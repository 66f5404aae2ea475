import ./helpers { expect_fair, is_crooked }
import ./recipe

test "every level can be won, and its clusters are crooked and in one piece" {
  for level in all { expect_fair(level.design) }
}

test "the first level is a bell curve" {
  expect all[0].design.puzzle.bins.map(bin => bin.slots.size) == [1, 2, 4, 5, 4, 2, 1]
}

test "a level has a spare cluster just when its note says so" {
  for level in all {
    spares = level.design.answer.places().count(place => place is :tray(_))
    expect spares == if level.note.contains("One cluster here is a spare.") { 1 } else { 0 }
  }
}

test "no two levels have the same id" { expect Set.of(all.map(level => level.id)).size == all.size }

test "each id finds its own level, and none is also a workshop link" {
  for level in all {
    expect find(level.id) == level and recipe.from_id(level.id) is none
  }
}

test "lines, squares and even corners aren't crooked" {
  for picture in ["oooo", "oo\noo", "o.\noo"] {
    expect not is_crooked(sketch.cluster_from(picture))
  }
}

test "the levels have 34 ways between them" {
  expect all.map(level => level.design.wins.size) == [6, 4, 3, 2, 2, 2, 2, 1, 1, 1, 2, 1, 2, 4, 1]
}

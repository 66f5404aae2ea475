import ./sketch { cluster_from }

const hook = "o.\no.\noo"

test "each quarter turn clockwise puts different numbers of beads in the columns" {
  cluster = cluster_from(hook)
  expect cluster.column_counts(0) == [3, 1]
  expect cluster.column_counts(1) == [2, 1, 1]
  expect cluster.column_counts(2) == [1, 3]
  expect cluster.column_counts(3) == [1, 1, 2]
}

test "the rows are counted from the top down" {
  cluster = cluster_from(hook)
  expect all_turns.map(turn => cluster.row_counts(turn)) == [[1, 1, 2], [3, 1], [2, 1, 1], [1, 3]]
}

test "the turns wrap around in both directions" {
  expect after_turning(3, 1) == 0
  expect after_turning(0, -1) == 3
}

test "gluing leaves the beads where they were, with the middle one as the pivot" {
  beads = sketch.cells_marked("...o\n..ooo", 'o').map(cell => Bead { cell, color: :sky })
  (cluster, pose) = glue(beads)
  expect cluster.posed(pose) == beads
  expect pose.pivot == Cell { x: 3, y: 1 }
}

test "there is glue between beads that are side by side, and not across a corner" {
  expect joints(cluster_from(hook).beads).size == 3
  expect joints(cluster_from("oo\noo\no.").beads).size == 5
}

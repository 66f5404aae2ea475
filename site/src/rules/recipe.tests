import ./helpers { expect_fair, expect_hints_win, scattered }

test "a recipe reads back from its id" (recipe: Recipe) { expect from_id(recipe.id()) == recipe }

test "an id that's been damaged is refused" {
  expect from_id("curve-1245421-layers-7") == Recipe { ..bell, has_layers: true, seed: 7 }
  for id in [
    "", "curve", "curve-1245421", "curve-124542-7", "curve-1246421-7", "curve-0245421-7",
    "curve-1245421-07", "curve-1245421-100000", "curve-1245421-tips-layers-7", "curve-12454é-7",
    "heap-1245421-7",
  ] {
    expect from_id(id) is none
  }
}

test "a puzzle that's cut asks for the curve that was drawn, and can be won" (recipe: Recipe) {
  set_time_limit(120s)
  level = recipe.level() else return
  puzzle = level.design.puzzle
  expect_fair(level.design)
  expect puzzle.bins.map(bin => Int(bin.slots.size)) == recipe.heights.map(height => Int(height))
  expect puzzle.has_layers() == recipe.has_layers and (puzzle.side_bins is not none) == recipe.tips
  expect puzzle.clusters.size <= cutter.max_clusters
}

// A design that didn't win would be refused, and would pass for a curve that's too hard to cut.
test "no curve that the cutter cuts is then refused" (recipe: Recipe) {
  set_time_limit(120s)
  groups = cutter.cut(frame, recipe.heights.map(height => Int(height)), recipe.seed)
  expect (recipe.level() is none) == (groups is none)
}

test "the workshop accepts any curve that a link opens, with any seed and switches" (
  linked: Recipe,
  other: Recipe,
) {
  set_time_limit(120s)
  drawn = Recipe { ..other, heights: linked.heights }
  expect (drawn.offer() is none) == (linked.offer() is none)
  if linked.level() is not none { expect drawn.offer() is not none }
}

// Of all the curves that can be cut, these are the ones that the fewest seeds cut.
test "the hardest curves are always offered, under a link that opens the same puzzle" {
  set_time_limit(120s)
  for curve in ["4351513", "3314514", "2414514", "5512314", "3141425", "3353124"] {
    for kind in ["-0", "-layers-1", "-tips-2", "-layers-tips-99999"] {
      offered = from_id("curve-{curve}{kind}")?.offer() else panic("{curve}{kind} was refused")
      expect offered.id.cut_last('-').0 == "curve-{curve}{kind}".cut_last('-').0
      expect from_id(offered.id)?.level() == offered
    }
  }
}

test "the bell and the fullest curve can be cut, and a flat line can't" {
  for seed in 0..10 {
    expect Recipe { ..bell, seed }.level() is not none
    expect Recipe { heights: [5; 7], seed }.level() is not none
  }

  expect Recipe { heights: [1; 7] }.level() is none
}

// "Try a new curve" goes straight to a surprise's link, without asking whether it opens.
test "a surprise can always be cut, and is of the kind that was asked for" {
  set_time_limit(120s)
  for seed in 0..200 {
    kind = Recipe { ..bell, has_layers: seed % 2 == 0, tips: seed % 3 == 0 }
    next = kind.surprise(seed)
    expect next.level() is not none
      and next.has_layers == kind.has_layers
      and next.tips == kind.tips
  }
}

test "hints win a surprise of each kind, and the fullest curve" {
  set_time_limit(120s)
  kind = Recipe { ..bell, has_layers: each(false, true), tips: each(false, true) }
  for recipe in [kind.surprise(1), kind.surprise(2), Recipe { ..kind, heights: [5; 7] }] {
    dealt = (recipe.level() else panic("it wasn't cut")).design
    expect_hints_win(dealt, scattered(dealt.puzzle, 0))
  }
}

test "the layers follow the curve, counting down from its top" {
  bins = Recipe { ..bell, has_layers: true }.bins()
  expect bins[1].slots == [some(:amber), some(:coral)]
}

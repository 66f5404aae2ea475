// The sentences that say how the bins stand, and what a win has earned.
import ../rules/cluster { Bead }
import ../rules/collection { Score, Star }
import ../rules/puzzle { Landing, Puzzle }

pub fn progress(puzzle: Puzzle, beads: [Bead], shows_forecast: Bool) -> Text {
  if beads.is_empty() {
    return "Drag a cluster into the frame. Tap or click one to turn it."
  }

  if not shows_forecast {
    wanted = puzzle.bins.sum(bin => bin.slots.size)
    return "The frame has {beads.size} beads, and the bins want {wanted}."
  }

  if puzzle.is_won_by(beads) { return "Every bin matches. Release the beads!" }
  landings = puzzle.directions().flat_map(direction => puzzle.pour(beads, direction))
  "Bins that match: {landings.count(landing => landing.outcome is :exact)} of {landings.size}."
}

pub fn miss(puzzle: Puzzle, beads: [Bead]) -> Text {
  upright = faults(puzzle.pour(beads, :upright))
  if puzzle.side_bins is none { return "Not yet: {upright}." }
  "Not yet. Upright, {upright}. Sideways, {faults(puzzle.pour(beads, :sideways))}."
}

fn faults(landings: [Landing]) -> Text {
  short = landings.count(landing => landing.outcome is :short(_))
  over = landings.count(landing => landing.outcome is :over(_))
  muddled = landings.count(landing => landing.outcome is :wrong_colors)
  var parts = List<Text>()
  if short > 0 { parts.push("{short.with_noun("bin is", "bins are")} short") }
  if over > 0 {
    parts.push("{over.with_noun("bin has", "bins have")} too many")
  }

  if muddled > 0 {
    parts.push("{muddled.with_noun("bin has", "bins have")} the wrong colors")
  }

  last = parts.pop() else return "every bin matches"
  if parts.is_empty() { last } else { "{parts.join(", ")} and {last}" }
}

pub table reward(is_new: Bool, star: Star) -> Str {
  true  | :earned      => "It's a new way, and it earns a star!"
  true  | _            => "It's a new way, but help means no star."
  false | :earned      => "This way isn't new, but now it earns its star!"
  false | :had_already => "This way isn't new, and has its star already."
  false | :withheld    => "This way isn't new, and help means no star."
}

pub fn ways(score: Score) -> Text { "{score.found} of {score.ways.with_noun("way", "ways")}" }

pub fn stars(score: Score) -> Text { score.stars.with_noun("star", "stars") }

pub fn ways_and_stars(score: Score) -> Text { "{ways(score)}, {stars(score)}" }

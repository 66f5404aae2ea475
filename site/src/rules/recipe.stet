// A puzzle from the workshop. Its recipe is short enough to be its address, and gives the same
// clusters to everyone who opens that.
import random
import ./board { Frame }
import ./cluster { Cell, Color }
import ./cutter
import ./design
import ./levels { Level }
import ./pour { Bin }
import ./sketch

pub const bin_count = 7
pub const max_height = 5
pub const seed_count = 100_000

const frame = Frame { width: bin_count, height: max_height + 1 }

// From the top of each bin downward.
const layer_colors: List<Color> = [:coral, :amber, :jade, :sky, :violet]

pub type Height = Int where 1 <= it <= max_height
pub type Seed = Int where 0 <= it < seed_count

pub data Recipe {
  heights: [Height; bin_count],
  has_layers: Bool = false,
  tips: Bool = false,
  seed: Seed = 0,
}

pub const bell = Recipe { heights: [1, 2, 4, 5, 4, 2, 1] }

// An id is like "curve-1245421-layers-tips-7".
pub fn Recipe.id(self) -> Text {
  digits = @heights.map(height => "{height}").join("")
  layers = if @has_layers { "-layers" } else { "" }
  tips = if @tips { "-tips" } else { "" }
  "curve-{digits}{layers}{tips}-{@seed}"
}

pub fn from_id(id: Str) -> Recipe? {
  claim if result is some(recipe) { recipe.id() == id }

  parts = id.split('-').list()
  digits = try parts.get(1)
  if digits.size != bin_count { return none }
  var recipe = Recipe {
    heights: [1; bin_count],
    has_layers: parts.has("layers"),
    tips: parts.has("tips"),
    seed: try Seed.of(try parts[parts.size - 1].to_int()),
  }

  for column, digit in digits.bytes { recipe.heights[column] = try Height.of(Int(digit) - '0') }

  // Each recipe has just one id, since that's what its progress is saved under.
  if recipe.id() == id { recipe } else { none }
}

pub fn Recipe.bins(self) -> List<Bin> {
  @heights.map(height => Bin {
    slots: List.filled_by(height, level => if @has_layers {
      some(layer_colors[height - 1 - level])
    } else {
      none
    }),
  })
}

// Returns none for a curve that couldn't be cut, such as one that's too thin to hold a crooked
// shape.
pub fn Recipe.level(self) -> Level? {
  // The puzzle asks for the curve that was drawn, and its progress is saved under its own link.
  claim if result is some(level) {
    level.id == @id()
      and (level.design.puzzle.side_bins is not none) == @tips
      and level.design.puzzle.bins.size == bin_count
      and every column, bin in level.design.puzzle.bins { bin.slots.size == @heights[column] }
  }

  // It has no ways to collect.
  claim if result is some(level) { level.design.wins.is_empty() }

  groups = try cutter.cut(frame, @heights.map(height => Int(height)), @seed)
  side_bins = if @tips { some(sketch.plain_bins(row_counts(groups))) } else { none }
  Level {
    id: @id(),
    chapter: :workshop,
    title: "Curve {@heights.map(height => "{height}").join("")}",
    note: "Cut to order. Whoever opens this page's link gets the very same clusters.",
    design: try design.from_answer(frame, groups, @bins(), side_bins),
  }
}

// Between them, these few cut every curve that the cutter's shapes can add up to. They were picked
// for that, and test/every_curve.stet checks it.
const spare_seeds: List<Seed> = [0, 77, 230, 65, 223, 108, 61]

// The puzzle that the workshop offers for a drawing, or none if it refuses the curve. The spare
// seeds decide which, and the drawing's own is only there to vary the clusters.
pub fn Recipe.offer(self) -> Level? {
  // It's the puzzle of a link that differs from the drawing's only in its seed.
  claim if result is not none {
    any seed: Seed { result == Recipe { ..self, seed }.level() }
  }

  if not cutter.can_add_up(@heights.map(height => Int(height))) { return none }
  spare = try spare_seeds.first_where(seed => Recipe { ..self, seed }.level() is not none)
  if @level() is some(own) { own } else { Recipe { ..self, seed: spare }.level() }
}

// The seed has no say in whether the workshop accepts a curve.
pub proof fn no_curve_is_refused_by_luck(drawn: Recipe, seed: Seed) {
  claim if drawn.offer() returns one and Recipe { ..drawn, seed }.offer() returns other {
    (one is none) == (other is none)
  }
}

// From the bottom row upward.
fn row_counts(groups: [List<Cell>]) -> List<Size> {
  cells = groups.flat_map(group => group)
  List.filled_by(frame.height, up => cells.count(cell => cell.y == frame.height - 1 - up))
}

// A recipe with the same kinds of target, and a new rolling curve that can be cut.
pub fn Recipe.surprise(self, seed: Seed) -> Recipe {
  var rng = random.new(seed), next = Recipe { ..self, seed }
  loop {
    var height = rng.between(1, max_height)
    for column in 0..bin_count {
      next.heights[column] = height
      height = (height + rng.between(-2, 2)).clamp(1, max_height)
    }

    if 18 <= next.heights.sum(each => Int(each)) <= 26 and next.level() is not none { return next }
  }
}

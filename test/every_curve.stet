// Tries the workshop on every curve that can be drawn.
import /site/src/rules/cutter
import /site/src/rules/recipe { Recipe, bin_count, max_height }

fn main() -> u8 {
  var refused = 0, wrong = 0
  for number in 0..max_height.pow(bin_count) {
    var drawn = Recipe { ..recipe.bell, has_layers: number % 2 == 0, tips: number % 3 == 0 }
    for column in 0..bin_count {
      drawn.heights[column] = number / max_height.pow(column) % max_height + 1
    }

    is_offered = drawn.offer() is not none
    if not is_offered { refused += 1 }
    if is_offered != cutter.can_add_up(drawn.heights.map(height => Int(height))) {
      Console.print("No spare seed cuts {drawn.id()}.")
      wrong += 1
    }
  }

  // README.md gives this number.
  Console.print("{refused} curves are refused.")
  if wrong == 0 and refused == 8141 { 0 } else { 1 }
}

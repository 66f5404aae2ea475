// The smooth line that's drawn over the tops of the heights that the bins ask for.

// Returns an SVG path from the left edge of the first bin to the right edge of the last. It passes
// over the middle of each bin at just the y that's given for it.
pub fn through(ys: [F64]) -> Text {
  slopes = List.filled_by(ys.size, i => slope_at(ys, i))
  last = ys.size - 1
  var path = "M0 {ys[0] - slopes[0] / 2.0} L0.5 {ys[0]}"
  for i in 1..ys.size {
    x = F64(i) + 0.5
    path.add(" C{x - 0.625} {ys[i - 1] + slopes[i - 1] * 0.375}")
    path.add(" {x - 0.375} {ys[i] - slopes[i] * 0.375} {x} {ys[i]}")
  }

  "{path} L{ys.size} {ys[last] + slopes[last] / 2.0}"
}

// The line is level at a peak, in a valley and on a plateau, so that it never overshoots them.
fn slope_at(ys: [F64], i: Size) -> F64 {
  if i == 0 { return min((ys[1] - ys[0]) / 2.0, 0.0) }
  if i == ys.size - 1 { return max((ys[i] - ys[i - 1]) / 2.0, 0.0) }
  (before, after) = (ys[i] - ys[i - 1], ys[i + 1] - ys[i])
  if before * after <= 0.0 { 0.0 } else { 2.0 * before * after / (before + after) }
}

expect through([9.0, 7.0, 9.0])
  == "M0 9.5 L0.5 9 C0.875 8.625 1.125 7 1.5 7 C1.875 7 2.125 8.625 2.5 9 L3 9.5"

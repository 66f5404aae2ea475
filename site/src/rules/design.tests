import ./sketch { bins_from, cells_marked, plain_bins }

const frame = Frame { width: 3, height: 3 }

fn hook() -> List<Cell> { cells_marked("o..\nooo", 'o') }

test "an answer that pours into the bins makes a design, and is where it was drawn" {
  made = from_answer(frame, [hook()], bins_from("R..\nBGY"), plain_bins([0, 3, 1]))
  expect made?.answer.beads() == sketch.beads_from("R..\nBGY")
}

test "an answer that misses either profile is refused" {
  expect from_answer(frame, [hook()], plain_bins([1, 1, 2]), none) is none
  expect from_answer(frame, [hook()], plain_bins([2, 1, 1]), plain_bins([3, 1, 0])) is none
}

test "an answer is refused if a cluster overlaps or sticks out, even if the rest would win" {
  expect from_answer(frame, [hook(), hook()], plain_bins([2, 1, 1]), none) is none
  too_long = cells_marked("\n\noooo", 'o')
  expect from_answer(frame, [hook(), too_long], plain_bins([2, 1, 1]), none) is none
}

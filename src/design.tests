import ./by_hand
import ./samples { SmallVersine, marks_from, plan_of, versines_of }

// Lays out the whole of a survey that's proposed as measured.
fn designed(measured: [Versine], corners: [Size; 4]) -> (Versine, List<Versine>) {
  [one, two, three, four] = corners
  layout = Layout { start: 0, one, two, three, four, end: measured.size - 1 }
  design = lay_out(plan_of(measured, measured), layout)
  (design.circle, design.plan.proposed)
}

test "transitions run straight to the circle that gives the measured total" {
  expect designed([0, 1, 8, 23, 25, 35, 27, 21, 10, 0, 0], [1, 4, 6, 9])
    == (30, [0, 0, 10, 20, 30, 30, 30, 20, 10, 0, 0])
  expect designed([0, 14, 12, 34, 40], [0, 3, 3, 4]) == (30, [0, 10, 20, 30, 40])
}

test "halves go toward 0, and a run that can't be centered lies nearer corner 1" {
  expect designed([0, 4, 13, 9, 12, 7, 0], [0, 2, 4, 6]) == (11, [0, 5, 12, 12, 11, 5, 0])
  expect designed([0, -4, -13, -9, -12, -7, 0], [0, 2, 4, 6])
    == (-11, [0, -5, -12, -12, -11, -5, 0])
}

test "a half goes toward 0 on a transition that falls to its circle too" {
  expect designed([9, 6, 4, 6, 9], [0, 2, 2, 4]) == (4, [9, 6, 4, 6, 9])
}

test "a tie goes to the circle that's nearer 0" {
  expect designed([0, 4, 7, 0], [0, 1, 2, 3]) == (5, [0, 6, 5, 0])
  expect designed([0, -4, -7, 0], [0, 1, 2, 3]) == (-5, [0, -6, -5, 0])
  expect designed([0, 0, each(1, -1), 0], [0, 1, 2, 3]).0 == 0
}

test "a versine may reach 9999 either way, but not pass it" {
  side: Versine = each(1, -1)
  most = Versine(9999 * side)
  expect designed([0, most, most, 0], [0, 1, 2, 3]) == (most, [0, most, most, 0])

  // The circle would be far too large.
  expect designed([0, most, most, most, 0], [0, 2, 2, 4]) fails OutOfRange {}

  // The circle would be 9999, but the run would add to it.
  expect designed([0, side, most, most, 0], [1, 2, 3, 4]) fails OutOfRange {}

  // The circle would be 10000, though the run would take its only station back to 9999.
  (half, less) = (Versine(5001 * side), Versine(4999 * side))
  expect designed(
    [0, 0, half, most, most, most, less, Versine(2 * side), 0],
    [0, 4, 4, 8],
  ) fails OutOfRange {}
}

// Each station has its measured versine, and then its proposed one.
type Curve = List<(SmallVersine, SmallVersine)> where 3 <= it.size <= 16

test "a design is what she'd get by hand" (curve: Curve, picks: [u8; 6], is_negated: Bool) {
  side = if is_negated { -1 } else { 1 }
  (measured, proposed) = (curve.map(pair => side * pair.0), curve.map(pair => side * pair.1))
  plan = plan_of(versines_of(measured), versines_of(proposed))

  marks = marks_from(picks, curve.size)
  [start, one, two, three, four, end] = marks
  design = lay_out(plan, Layout { start, one, two, three, four, end })

  (circle, versines) = by_hand.design(measured, proposed, marks)
  expect design.circle == circle and by_hand.numbers(design.plan.proposed) == versines
}

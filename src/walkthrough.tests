import ./samples { plan_of }
import ./survey

test "every cell is explained, in the order that it's written by hand" {
  sheet = Sheet(plan_of([0, 12, 0], [3, 5, 4], [(1, :bridge)]))
  var next: Step? = Step { stage: :subtract, at: 0 }, lines = List<Text>()
  while next is some(step) {
    lines.push(step.explain(sheet).lines()[1])
    next = step.next(3)
  }

  expect lines.join("\n") == """
    Station 0: 3 - 0 = 3
    Station 1: 5 - 12 = -7
    Station 2: 4 - 0 = 4
    Station 0: 0 + 3 = 3
    Station 1: 3 + (-7) = -4
    Station 2: (-4) + 4 = 0, so the track ends parallel to the old line.
    Station 0: 0 + 0 = 0
    Station 1: 0 + 3 = 3
    Station 2: 3 + (-4) = -1, so the track ends off the old line.
    Station 0: 2 × 0 = 0, so the track stays where it is.
    Station 1: 2 × 3 = 6, or 6 mm inward, which is over the limit.
    Station 2: 2 × (-1) = -2, or 2 mm outward.
    """
}

test "the last cell of each sum says whether the track rejoins the old line" {
  cases: List<(Stage, List<survey.Versine>, Text)> = [
    (:sum_once, [0, 0, 1], "= 1, so the track ends at an angle to the old line."),
    (:sum_once, [0, 0, -1], "= -1, so the track ends at an angle to the old line."),
    (:sum_again, [0, 1, -1], "= 1, so the track ends off the old line."),
    (:sum_again, [1, -2, 1], "= 0, so the track ends on the old line."),
  ]
  for (stage, proposed, ending) in cases {
    expect Step { stage, at: 2 }.explain(Sheet(plan_of([0, 0, 0], proposed))).ends_with(ending)
  }
}

test "a second sum comes from the row above" {
  step = Step { stage: :sum_again, at: 2 }
  expect step.role(each(Column.first_sum, Column.second_sum), 1) is :operand
  expect step.role(:second_sum, 2) is :answer and step.role(:first_sum, 2) is :written
  expect step.role(:second_sum, 3) is :blank and step.role(:shift, 0) is :blank
}

import ./limit { Limit }
import ./samples { plan_of }

test "a move takes from one station and gives to another" {
  var plan = plan_of([5, 9, 1], [5, 9, 1])
  plan.move_millimeter(1, 2)
  expect plan.proposed == [5, 8, 2] and plan.measured() == [5, 9, 1]
}

test "a move that's refused loses no millimeter" {
  var plan = plan_of([5, 9999], [5, 9999])
  expect plan.move_millimeter(0, 1) fails OutOfRange {}
  expect plan.proposed == [5, 9999]

  plan = plan_of([-9999, 5], [-9999, 5])
  expect plan.move_millimeter(0, 1) fails OutOfRange {}
  expect plan.proposed == [-9999, 5]
}

test "track that ends parallel to the old line, but beside it, is refused" {
  plan = plan_of([0, 9, 1, 0], [0, 8, 2, 0])
  expect plan.verdict() == Verdict { first_sum: 0, second_sum: -1, over_limit: 0 }
  expect not plan.is_accepted()
}

test "track that meets the old line at an angle is refused" {
  plan = plan_of([0, 9, 0], [0, 9, 1])
  expect plan.verdict() == Verdict { first_sum: 1, second_sum: 0, over_limit: 0 }
  expect not plan.is_accepted()
}

test "a plan that closes is accepted only within its limits" {
  // The middle station moves 6 mm inward.
  cases: List<(Limit, Bool)> = [
    (:room(6, 0), true),
    (:room(none, 0), true),
    (:room(5, 100), false),
    (:bridge, false),
  ]
  for (limit, is_accepted) in cases {
    expect plan_of([0, 12, 0], [3, 6, 3], [(1, limit)]).is_accepted() == is_accepted
  }
}

test "the track may move on both sides of a bridge" {
  expect plan_of([5, 5, 5, 5, 5], [7, 1, 6, 7, 4], [(2, :bridge)]).is_accepted()
}

test "every station that's over its limit is counted" {
  // The shifts are 0, 2, 4 and so on, and only the first of these bridges stays put.
  bridges = List.filled_by(9, at => (Size(at), Limit.bridge))
  plan = plan_of([0, 0, 0, 0, 0, 0, 0, 0, 0, 0], [1, 0, 0, 0, 0, 0, 0, 0, 0, 0], bridges)
  expect plan.verdict() == Verdict { first_sum: 1, second_sum: 9, over_limit: 8 }
}

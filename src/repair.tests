import ./limit { Limit }
import ./samples { plan_of, range }

test "of several moves that would close the curve, the smoothest is taken" {
  slipped = plan_of([20, 15, 30, 15, 20, 20, 20, 20], [20, 20, 20, 19, 21, 20, 20, 20])
  expect find(slipped)?.proposed == [20, 20, 20, 20, 20, 20, 20, 20]
}

test "a straight is only bent the wrong way if no other millimeter will do" {
  expect find(plan_of([0, 6, 5, 8, 0], [0, 5, 5, 9, 0]))?.proposed == [0, 6, 5, 8, 0]
  expect find(plan_of([0, 9, 1], [0, 11, 0]))?.proposed == [-1, 11, 0]
}

test "a millimeter that would break a limit, or pass 9999, is no repair" {
  limit = each(Limit.bridge, range(:inward, 0, 4))
  expect find(plan_of([0, 9, 1], [0, 11, 0], [(1, limit)])) is none
  expect find(plan_of([-9999, 9, 1], [-9999, 11, 0])) is none
  expect find(plan_of([9998, 9999], [9999, 9998]))?.proposed == [9998, 9999]
}

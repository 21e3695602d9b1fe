import ./by_hand
import ./limit { Limit, Side }
import ./samples { plan_of, range }

fn start(measured: [Versine], limits: [(Size, Limit)]) -> List<Versine>? {
  find(plan_of(measured, measured, limits))?.proposed
}

test "the track is left alone if that's accepted" {
  limit = each(Limit.bridge, Limit.room(3, none), range(:inward, 0, 30))
  expect start([0, 15, 10, 15, 0], [(each(0, 2, 4), limit)]) == [0, 15, 10, 15, 0]
}

test "a station is shifted to the nearest even number in its range" {
  expect start([0, 15, 10, 15, 0], [(2, range(:outward, each(9, 10), 30))]) == [0, 10, 20, 10, 0]
  expect start([0, 15, 10, 15, 0], [(2, range(:inward, each(9, 10), 10))]) == [0, 20, 0, 20, 0]
}

test "no plan moves an end, or shifts by an odd number" {
  side = each(Side.all)
  expect start([0, 15, 0], [(each(0, 2), range(side, 1, 30))]) is none
  expect start([7], [(0, range(side, 1, 30))]) is none
  expect start([0, 15, 0], [(1, range(side, 5, 5))]) is none
}

test "at the largest versine a range moves its neighbors, unless they're bridges" {
  platform = (Size(2), range(:outward, 10, 30))
  expect start([0, 0, 9999, 0, 0], [platform]) == [-10, 15, 9999, -5, 0]
  expect start([0, 0, 9999, 0, 0], [(1, :bridge), platform]) == [0, -5, 9999, 15, -10]
  expect start([0, 0, 9999, 0, 0], [(1, :bridge), platform, (3, :bridge)]) is none
}

test "a range can force a shift far beyond any range" {
  // Once the track has turned outward, it can't turn back until the long circle ends.
  measured = List.filled_by(200, at => Versine(if 2 <= at < 150 { 9999 } else { 0 }))
  plan = plan_of(measured, measured, [(1, :bridge), (2, range(:outward, 998, 999))])
  found = find(plan) else panic("there's room to come back")
  working = by_hand.work_on(found)
  expect working.is_accepted() and working.shifts[150] == -998 * 149
}

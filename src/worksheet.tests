test "a worksheet that was done by hand" {
  rows = work_out([2, -4, 1, 2, -1])
  expect rows.map(row => row.first_sum) == [2, -2, -1, 1, 0]
  expect rows.map(row => row.second_sum) == [0, 2, 0, -1, 0]
  expect rows.map(row => row.shift) == [0, 4, 0, -2, 0]
}

test "one extra millimeter swings all the track beyond it" {
  expect work_out([0, 1, 0, 0, 0]).map(row => row.shift) == [0, 0, 2, 4, 6]
}

test "pulling a station in lowers its versine, and raises its neighbors' by half as much" {
  expect work_out([0, 3, -6, 3, 0]).map(row => row.shift) == [0, 0, 6, 0, 0]
}

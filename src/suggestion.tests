test "the total is put right before any millimeter is moved" {
  expect next_change([7, 4, 5], [5, 5, 5]) == Change.propose(0, 6)
  expect next_change([6, 3, 5], [5, 5, 5]) == Change.propose(1, 4)
  expect next_change([6, 4, 5], [5, 5, 5]) == Change.move(0, 1)
  expect next_change([5, 5, 5], [5, 5, 5]) is none
}

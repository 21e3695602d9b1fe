test "a circle and an even transition aren't rough, but a kink is" {
  expect roughness([40, 40, 40, 40]) == 0 and roughness([0, 5, 10, 15]) == 0
  expect roughness([40, 40, 43, 40, 40]) == 12
  expect roughness([7]) == 0
}

test "averaging spreads a kink over its neighbors" {
  expect averaged([40, 40, 52, 40, 40]) == [40, 43, 46, 43, 40]
  expect averaged([0, 2, 0]) == [0, 2, 0]
}

test "averaging makes no new extreme, and is the same from either end" (versines: List<Versine>) {
  smoother = averaged(versines)
  expect smoother.all(new => versines.any(was => was <= new) and versines.any(was => was >= new))
  expect averaged(versines.reversed()) == smoother.reversed()
}

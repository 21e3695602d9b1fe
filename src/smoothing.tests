import ./samples { RealSize, real_curve }

test "a circle and an even transition aren't rough, but a kink is" {
  expect roughness([40, 40, 40, 40]) == 0 and roughness([0, 5, 10, 15]) == 0
  expect roughness([40, 40, 43, 40, 40]) == 12
  expect roughness([7]) == 0
}

test "averaging spreads a kink over its neighbors" {
  expect averaged([40, 40, 52, 40, 40]) == [40, 43, 46, 43, 40]
  expect averaged([0, 2, 0]) == [0, 2, 0]
}

test "averaging makes no new extreme, and is the same from either end" (versines: List<Versine>) {
  smoother = averaged(versines)
  expect smoother.all(new => versines.any(was => was <= new) and versines.any(was => was >= new))
  expect averaged(versines.reversed()) == smoother.reversed()
}

test "averaging lifts the ends of a curve that's already even, which makes it rougher" {
  even: List<Versine> = [0, 10, 20, 30, 30, 20, 10, 0]
  expect averaged(even) == [2, 10, 20, 28, 28, 20, 10, 2]
  expect roughness(even) == 20 and roughness(averaged(even)) == 24
}

test "averaging makes a measured curve less rough" (size: RealSize, seed: u64) {
  measured = real_curve(size, seed).measured()
  expect roughness(averaged(measured)) < roughness(measured)
}

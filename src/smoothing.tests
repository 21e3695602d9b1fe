import ./samples { RealSize, real_curve }

fn survey_roughness(versines: [Versine]) -> Int { roughness(versines, versines) }

test "a circle isn't rough, but a kink is, and so is each end of an even transition" {
  expect survey_roughness([40, 40, 40, 40]) == 0 and survey_roughness([0, 5, 10, 15]) == 10
  expect survey_roughness([40, 40, 43, 40, 40]) == 12
  expect survey_roughness([7]) == 0
}

test "the old track goes on as it was measured, whatever is proposed for the ends" {
  expect roughness([43, 40, 40], [40, 40, 40]) == 12 and roughness([40, 40, 43], [40, 40, 40]) == 12
  expect roughness([-5, -5, -5], [-5, 0, 9]) == 28 and roughness([9, 9, 9], [-5, 0, 9]) == 28
}

test "averaging spreads a kink over its neighbors" {
  expect averaged([40, 40, 52, 40, 40]) == [40, 43, 46, 43, 40]
  expect averaged([0, 2, 0]) == [0, 2, 0]
}

test "averaging makes no new extreme, and is the same from either end" (versines: List<Versine>) {
  smoother = averaged(versines)
  expect smoother.all(new => versines.any(was => was <= new) and versines.any(was => was >= new))
  expect averaged(versines.reversed()) == smoother.reversed()
}

test "averaging lifts the ends of a curve that's already even, and gains nothing" {
  even: List<Versine> = [0, 10, 20, 30, 30, 20, 10, 0]
  expect averaged(even) == [2, 10, 20, 28, 28, 20, 10, 2]
  expect survey_roughness(even) == 40 and roughness(averaged(even), even) == 40
}

test "rounding can make an averaged curve a little rougher" {
  smooth: List<Versine> = [0, 2, 5, 7]
  expect averaged(smooth) == [0, 3, 4, 7]
  expect survey_roughness(smooth) == 6 and roughness(averaged(smooth), smooth) == 10
}

test "averaging makes a measured curve less rough" (size: RealSize, seed: u64) {
  measured = real_curve(size, seed).measured()
  expect roughness(averaged(measured), measured) < survey_roughness(measured)
}

// The hand method as SPEC.md gives it, for other tests to compare with. It calls none of the
// program's code, so that one slip can't change both.
import ./limit { Limit }
import ./plan { Plan }
import ./survey { Station, Versine }

// By hand, a versine is a plain number of any size.
pub fn numbers(versines: [Versine]) -> List<Int> { versines.map(versine => Int(versine)) }

pub fn measured_at(stations: [Station]) -> List<Int> {
  stations.map(station => Int(station.measured))
}

pub data Working {
  differences: List<Int>,
  first_sums: List<Int>,
  second_sums: List<Int>,
  shifts: List<Int>,
  is_over: List<Bool>,
}

pub fn work(stations: [Station], proposed: [Int]) -> Working {
  size = stations.size
  differences = List.filled_by(size, at => proposed[at] - stations[at].measured)
  first_sums = List.filled_by(size, at => differences[..at + 1].sum())
  second_sums = List.filled_by(size, at => first_sums[..at].sum())
  shifts = second_sums.map(sum => 2 * sum)
  is_over = List.filled_by(size, at => breaks(stations[at].limit, shifts[at]))
  Working { differences, first_sums, second_sums, shifts, is_over }
}

pub fn work_on(plan: Plan) -> Working { work(plan.stations, numbers(plan.proposed)) }

pub fn Working.is_accepted(self) -> Bool {
  @first_sums.last() == 0 and @second_sums.last() == 0 and not @is_over.has(true)
}

// This follows README.md, since SPEC.md doesn't define roughness.
pub fn roughness(measured: [Int], versines: [Int]) -> Int {
  track = List.filled(2, measured[0]) + versines + List.filled(2, measured[measured.size - 1])
  changes(changes(track)).sum(change => change.abs())
}

fn changes(values: [Int]) -> List<Int> {
  List.filled_by(values.size - 1, at => values[at + 1] - values[at])
}

fn breaks(limit: Limit, shift: Int) -> Bool {
  if limit is :range(wanted, range) {
    is_wrong_side = if wanted is :inward { shift < 0 } else { shift > 0 }
    return is_wrong_side or shift.abs() < range.least or shift.abs() > range.most
  }

  :room(inward, outward) = limit else return shift != 0
  side = if shift > 0 { inward } else { outward }
  side is some(most) and shift.abs() > most
}

// Whether any plan is accepted, on a curve whose versines are nowhere near 9999. Each inner station
// can then be shifted by any even number that a range can name.
pub fn has_a_plan(stations: [Station]) -> Bool {
  for at, station in stations {
    is_end = at == 0 or at == stations.size - 1
    shifts: List<Int> = if is_end { [0] } else { List.filled_by(1001, step => 2 * step - 1000) }
    if shifts.all(shift => breaks(station.limit, shift)) { return false }
  }

  true
}

// Tries moving, adding and removing each millimeter, and returns the proposals that are accepted.
pub fn repairs(plan: Plan) -> List<List<Int>> {
  proposed = numbers(plan.proposed)
  var accepted = List<List<Int>>()

  // Station -1 stands for nowhere.
  for from in -1..proposed.size {
    for to in -1..proposed.size {
      var tried = copy proposed
      if from >= 0 { tried[from] -= 1 }
      if to >= 0 { tried[to] += 1 }
      if from != to and work(plan.stations, tried).is_accepted() { accepted.push(tried) }
    }
  }

  accepted
}

// A design's circle and versines as README.md gives them, however large they are. The marks are the
// stations of [, 1, 2, 3, 4 and ].
pub fn design(measured: [Int], proposed: [Int], marks: [Int]) -> (Int, List<Int>) {
  // Each millimeter of the circle counts in the total at least once, so a larger one can't be best.
  reach = (measured.sum() - drawn(proposed, marks, 0).sum()).abs()
  circles = List.filled_by(2 * reach + 1, rank => rank - reach)
  circle = circles.min_by(tried => {
    ((measured.sum() - drawn(proposed, marks, tried).sum()).abs(), tried.abs())
  }) else panic("0 is always tried")

  var versines = drawn(proposed, marks, circle)
  missing = measured.sum() - versines.sum()

  // Slide the run away from corner 1, for as long as that leaves it no nearer to corner 4.
  var first = marks[1]
  while first + 1 - marks[1] <= marks[4] - (first + missing.abs()) { first += 1 }
  for at in first..first + missing.abs() { versines[at] += missing.sign() }
  (circle, versines)
}

// Joins each mark to the next with a straight line.
fn drawn(proposed: [Int], marks: [Int], circle: Int) -> List<Int> {
  (first, last) = (proposed[marks[0]], proposed[marks[5]])
  heights = [first, first, circle, circle, last, last]
  var versines = copy proposed
  for line in 0..5 {
    (from, to) = (marks[line], marks[line + 1])
    for at in from..to {
      weighted = heights[line] * (to - at) + heights[line + 1] * (at - from)
      versines[at] = weighted.mul_div(1, to - from, :half_down) else panic("the marks are apart")
    }
  }

  versines
}

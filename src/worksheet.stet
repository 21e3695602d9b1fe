// The arithmetic of the hand method: sum the differences twice, and double the result.
import ./survey { max_stations, max_versine }

const max_difference = 2 * max_versine
const max_first_sum = max_stations * max_difference
pub const max_shift = 2 * max_stations * max_first_sum

// A proposed versine, less the measured one.
pub type Difference = Int where -max_difference <= it <= max_difference

// One station's line on the worksheet.
pub data Row { difference: Int, first_sum: Int, second_sum: Int, shift: Int }

// The first sum at a station includes that station's own difference.
pub spec fn first_sum_at(differences: [Int], at: Int) -> Int {
  if 0 <= at < differences.size { differences[..at + 1].sum() } else { 0 }
}

// The second sum adds up the first sums before a station, since a change of versine only swings the
// track beyond it.
pub spec fn second_sum_at(differences: [Int], at: Int) -> Int {
  if at <= 0 {
    0
  } else {
    second_sum_at(differences, at - 1) + first_sum_at(differences, at - 1)
  }
}

pub fn work_out(differences: [Difference]) -> List<Row> {
  require differences.size <= max_stations
  claim result.size == differences.size
  claim every at, row in result {
    row.difference == differences[at]
      and row.first_sum == first_sum_at(differences, at)
      and row.second_sum == second_sum_at(differences, at)
      and row.shift == 2 * row.second_sum
  }

  claim every row in result { -max_shift <= row.shift <= max_shift }

  var rows = List<Row>(), first_sum = 0, second_sum = 0
  for at, difference in differences {
    // Each station adds only so much to each sum, so no shift can overflow.
    invariant -at * max_difference <= first_sum <= at * max_difference
    invariant -at * max_first_sum <= second_sum <= at * max_first_sum

    second_sum += first_sum
    first_sum += difference
    rows.push(Row { difference, first_sum, second_sum, shift: 2 * second_sum })
  }

  rows
}

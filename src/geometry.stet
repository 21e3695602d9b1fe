// What the worksheet's numbers mean on the ground. These claims speak of the string and the rail,
// and not of running sums, so a slip in the method can't hide behind the same slip in its own
// claims.
import ./plan { Plan }
import ./worksheet { Row, first_sum_at, second_sum_at }

// The track before and after the survey stays where it is.
spec fn shift_at(rows: [Row], at: Int) -> Int {
  if 0 <= at < rows.size { rows[at].shift } else { 0 }
}

pub proof fn fixed_track_stays_put(plan: Plan, at: Size) {
  require plan.is_accepted() and at < plan.size()
  claim plan.stations[at].limit.allows(plan.rows()[at].shift)
  claim if at == 0 or at == plan.size() - 1 or plan.stations[at].limit is :bridge {
    plan.rows()[at].shift == 0
  }
}

// Shifting a station inward takes that much off its versine, and shifting either end of the string
// adds half as much. Both sides are doubled, to keep to whole numbers.
pub proof fn remeasuring_gives_the_proposal(plan: Plan, at: Size) {
  require plan.is_accepted() and at < plan.size()
  claim 2 * plan.proposed[at]
    == 2 * (plan.stations[at].measured - shift_at(plan.rows(), at))
      + shift_at(plan.rows(), at - 1)
      + shift_at(plan.rows(), at + 1)
}

spec fn is_move(before: [Int], after: [Int], from: Size, to: Size) -> Bool {
  from != to and after.size == before.size and every at, now in after {
    now - before[at] == if at == from { -1 } else if at == to { 1 } else { 0 }
  }
}

proof fn first_sum_after_a_move(before: [Int], after: [Int], from: Size, to: Size, at: Size) {
  require is_move(before, after, from, to) and at < before.size
  claim first_sum_at(after, at) - first_sum_at(before, at)
    == if from <= at < to { -1 } else if to <= at < from { 1 } else { 0 }

  if at > 0 { first_sum_after_a_move(before, after, from, to, at - 1) }
}

// The track swings out by 2 mm a station after the one that lost a millimeter, and in by as much
// after the one that gained it. So nothing before them moves, and all beyond them moves as one.
pub proof fn a_move_carries_the_track_beyond(
  before: [Int],
  after: [Int],
  from: Size,
  to: Size,
  at: Size,
) {
  require is_move(before, after, from, to) and at < before.size
  claim 2 * second_sum_at(after, at) - 2 * second_sum_at(before, at)
    == 2 * max(at - to, 0) - 2 * max(at - from, 0)

  if at > 0 {
    a_move_carries_the_track_beyond(before, after, from, to, at - 1)
    first_sum_after_a_move(before, after, from, to, at - 1)
  }
}

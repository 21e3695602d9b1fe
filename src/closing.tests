import ./by_hand
import ./limit { Side, unlimited }
import ./samples {
  RealSize, Samples, crept_curve, plan_from, plan_of, range, real_curve, versines_of,
}

fn accepted_plan_near(proposal: Plan) -> Plan {
  var progress = begin(proposal) else panic("the survey has no plan")
  loop {
    match progress {
      :found(plan) => return plan
      :searching(search) => progress = search.take_turn()
    }
  }
}

test "an accepted plan is left as it is" {
  expect accepted_plan_near(plan_of([0, 12, 0], [3, 6, 3])).proposed == [3, 6, 3]
}

test "a kink is eased as far as its limit allows" {
  expect accepted_plan_near(plan_of([0, 12, 0], [4, 4, 4], [(1, :room(5, 0))])).proposed
    == [2, 8, 2]
  expect accepted_plan_near(plan_of([0, 12, 0], [4, 4, 4], [(1, :bridge)])).proposed == [0, 12, 0]
}

test "a proposal with large shifts is kept, apart from the slip in it" {
  var measured = List.filled(40, Versine(50)), proposed = List.filled(40, Versine(50))
  (measured[0], measured[19], measured[20], measured[39]) = (20, 80, 80, 20)
  proposed[7] = 51
  expect accepted_plan_near(plan_of(measured, proposed)).proposed.all(versine => versine == 50)
}

test "the largest versines can be closed" {
  plan = plan_of([-9999, 9999, -9999, 9999, 0], [9999, -9999, 9999, -9999, 9999])
  expect accepted_plan_near(plan).is_accepted()
}

test "a range is met, even if that takes a versine beyond any that's measured or proposed" {
  plan = plan_of([0, 15, 0], [0, 15, 0], [(1, range(:outward, 10, 30))])
  expect accepted_plan_near(plan).proposed == [-5, 25, -5]
}

test "the shift that a range demands is spread along the curve, and leaves no kink" {
  circle = List.filled(41, Versine(50))
  plan = plan_of(circle, circle, [(20, range(each(Side.all), 100, 120))])
  expect accepted_plan_near(plan).proposed.all(versine => 49 <= versine <= 51)
}

// Whether one millimeter would put the plan right, but only by making a new extreme.
fn is_repaired_past_an_extreme(plan: Plan) -> Bool {
  known = (plan.measured() + plan.proposed).sorted()
  repairs = by_hand.repairs(plan)
  not repairs.is_empty()
    and repairs.all(versines => versines.any(new => new < known[0] or new > known[known.size - 1]))
}

test "one millimeter is all that's suggested, even if it makes a new extreme" {
  plan = plan_of([0, 9, 1], [0, 11, 0])
  expect is_repaired_past_an_extreme(plan) and accepted_plan_near(plan).proposed == [-1, 11, 0]
}

fn expect_closed_with_no_new_extreme(plan: Plan) {
  if not by_hand.has_a_plan(plan.stations) {
    expect begin(plan) is none
    return
  }

  closed = accepted_plan_near(plan)
  var known = plan.measured() + plan.proposed
  if plan.stations.any(station => not station.limit.allows(0)) {
    known += starting_plan.find(plan)?.proposed else panic("the search had a start")
  }

  expect closed.is_accepted()
  if is_repaired_past_an_extreme(plan) { return }
  expect closed.proposed.all(new => known.any(was => was <= new) and known.any(was => was >= new))
}

test "any proposal can be closed, with no new extreme unless a range forces a shift" (
  samples: Samples,
) {
  expect_closed_with_no_new_extreme(plan_from(samples))

  // Most generated surveys have a range, so a long one with none would seldom be tried.
  var plain = copy samples
  for at, sample in samples {
    if sample.limit is :range(_, _) { plain[at].limit = unlimited }
  }

  expect_closed_with_no_new_extreme(plan_from(plain))
}

test "on a short curve, trying every shift finds nothing closer" {
  wanted: List<Versine> = [each(0, 3), each(2, 5, 8), each(4, 7), each(3, 6), each(0, 2)]
  plan = plan_of([0, 9, 1, 10, 0], wanted, [(2, :room(4, 2))])
  var least = Int.max_value()

  // These are half the shifts of the three inner stations.
  for a in 0..=10 {
    for b in -1..=2 {
      for c in 0..=10 {
        versines = [a, 9 - 2 * a + b, 1 + a - 2 * b + c, 10 + b - 2 * c, c]
        if versines.all(versine => 0 <= versine <= 10) {
          least = min(least, squared_gap(versines, wanted))
        }
      }
    }
  }

  found = by_hand.numbers(accepted_plan_near(plan).proposed)
  expect squared_gap(found, wanted) == least
}

fn squared_gap(versines: [Int], wanted: [Versine]) -> Int {
  List.filled_by(wanted.size, at => (versines[at] - wanted[at]).pow(2)).sum()
}

test "no station can be shifted by 2 mm to come closer to the proposal" (
  size: RealSize,
  seed: u64,
) {
  plan = if each(false, true) { crept_curve(size, seed) } else { real_curve(size, seed) }
  known = (plan.measured() + plan.proposed).sorted()
  found = by_hand.numbers(accepted_plan_near(plan).proposed)
  for at in 1..size - 1 {
    for side in [-1, 1] {
      var other = copy found
      other[at - 1] += side
      other[at] -= 2 * side
      other[at + 1] += side
      if other.all(versine => known[0] <= versine <= known[known.size - 1])
          and plan.with_proposed(versines_of(other)).is_accepted() {
        expect squared_gap(other, plan.proposed) >= squared_gap(found, plan.proposed)
      }
    }
  }
}

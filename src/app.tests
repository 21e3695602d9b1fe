import random
import ./by_hand
import ./limit { Limit, unlimited }
import ./samples {
  RealSize, Samples, crept_curve, plan_of, plan_that_opens, real_curve, settled_curve,
}
import ./sheet

fn suggestions_left(app: App) -> Int {
  :suggesting(goal) = app.mode else return 0
  suggestion.changes_left(app.plan.proposed, goal.proposed)
}

// Follows every suggestion. Returns how many there were, and the plan that they end at. They have
// to count down to an accepted plan, and undoing them all has to bring back the start.
fn suggested(start: Plan) -> (Int, Plan) {
  var app = App.new(start)
  app.suggest()
  while app.mode is :searching(_) { app.keep_searching() }
  promised = suggestions_left(app)
  for followed in 0..promised {
    expect suggestions_left(app) == promised - followed
    app.follow()
  }

  end = app.plan
  expect app.mode is :browsing and end.is_accepted() and by_hand.work_on(end).is_accepted()

  for _ in 0..promised { app.undo() }
  expect app.plan == start
  (promised, end)
}

test "suggestions reach an accepted plan in no more steps than they promised" (samples: Samples) {
  _ = suggested(plan_that_opens(samples))
}

// Going back to the survey would be accepted too, but would throw her work away.
fn expect_to_end_smoother(start: Plan) {
  ((_, end), measured) = (suggested(start), start.measured())
  expect smoothing.roughness(end.proposed, measured) < smoothing.roughness(measured, measured)
}

test "suggestions close a real curve's design" (size: RealSize, seed: u64) {
  expect_to_end_smoother(real_curve(size, seed))
}

test "suggestions close a real curve's average" (size: RealSize, seed: u64) {
  curve = real_curve(size, seed)
  expect_to_end_smoother(curve.with_proposed(smoothing.averaged(curve.measured())))
}

test "suggestions move a real curve clear of a platform" (size: RealSize, seed: u64) {
  expect_to_end_smoother(crept_curve(size, seed))
}

test "suggestions close a curve of 200 stations, most of which are over their limits" {
  curve = real_curve(200, 200)
  expect curve.verdict().over_limit > 100
  expect_to_end_smoother(curve)
}

// The accepted design for a curve of 201 stations, on which every fourth lies 10 mm out of line.
fn long_design(limit_at_60: Limit) -> Plan {
  designed = List.filled_by(201, at => survey.Versine((5 * (min(at, 200 - at) - 2)).clamp(0, 60)))
  measured = List.filled_by(201, at => {
    survey.Versine(designed[at] + if 9 <= at <= 191 { [0, -5, 10, -5][at % 4] } else { 0 })
  })

  plan_of(measured, designed, [(60, limit_at_60)])
}

test "a stray move on a long curve takes one suggestion" {
  var plan = long_design(each(unlimited, Limit.bridge))
  expect plan.is_accepted() and plan.measured().sum() == 11040
  plan.move_millimeter(100, 101)
  (count, end) = suggested(plan)
  expect count == 1 and sheet.outcome(end) == "ACCEPTED"
  expect by_hand.work_on(end).shifts.all(shift => shift.abs() <= 12)
}

test "a stray millimeter on a long curve is taken off again" {
  var plan = long_design(unlimited)
  plan.propose(100, 61)
  (count, end) = suggested(plan)
  expect count == 1 and end == long_design(unlimited)
}

test "three stray moves on a long curve leave the track near its design" {
  var plan = long_design(each(unlimited, Limit.bridge))
  for from in [50, 100, 150] { plan.move_millimeter(from, from + 1) }
  (count, end) = suggested(plan)
  expect count <= 3 and sheet.outcome(end) == "ACCEPTED"
  expect by_hand.work_on(end).shifts.all(shift => shift.abs() <= 20)
}

test "any slip of one millimeter takes one suggestion" (
  size: RealSize,
  seed: u64,
  first: u8,
  gap: u8,
) {
  var plan = settled_curve(size, seed)
  at = first % size
  match each(-1, 0, 1) {
    0 => plan.move_millimeter(at, (at + 1 + gap % (size - 1)) % size)
    added => plan.propose(at, survey.Versine(plan.proposed[at] + added))
  }

  (count, _) = suggested(plan)
  expect count == 1
}

// The most that any station's shift differs between two plans.
fn widest_gap(plan: Plan, other: Plan) -> Int {
  (shifts, others) = (by_hand.work_on(plan).shifts, by_hand.work_on(other).shifts)
  List.filled_by(shifts.size, at => (shifts[at] - others[at]).abs()).max() else 0
}

test "after a few slips, the suggestions end as near her shifts as taking them back would" (
  size: RealSize,
  seed: u64,
) {
  settled = settled_curve(size, seed)
  expect settled.is_accepted()

  var plan = copy settled, rng = random.new(seed)
  slips = 2 + rng.below(4)
  for _ in 0..slips {
    gap = 1 + rng.below(4)
    at = rng.below(size - gap)
    (from, to) = if rng.below(2) == 0 { (at, at + gap) } else { (at + gap, at) }
    plan.move_millimeter(from, to)
  }

  (count, end) = suggested(plan)
  expect widest_gap(plan, end) <= widest_gap(plan, settled) and count <= slips
}

import ./by_hand
import ./samples { RealSize, Samples, crept_curve, plan_from, real_curve }

test "suggestions reach an accepted plan in no more steps than they promised" (samples: Samples) {
  var app = App.new(plan_from(samples))
  app.suggest()
  while app.mode is :searching(_) { app.keep_searching() }
  promised = if app.mode is :suggesting(goal) {
    suggestion.changes_left(app.plan.proposed, goal.proposed)
  } else {
    0
  }

  for _ in 0..promised { app.follow() }
  expect app.mode is :browsing
  if by_hand.has_a_plan(app.plan.stations) {
    expect app.plan.is_accepted()
  } else {
    expect promised == 0 and app.message == no_plan
  }
}

fn suggestions_left(app: App) -> Int {
  :suggesting(goal) = app.mode else return 0
  suggestion.changes_left(app.plan.proposed, goal.proposed)
}

// Follows every suggestion, checks by hand where they end, and undoes them all.
fn follow_to_the_end(start: Plan) {
  var app = App.new(start), followed = 0
  app.suggest()
  while app.mode is :searching(_) { app.keep_searching() }
  promised = suggestions_left(app)
  while app.mode is :suggesting(_) {
    expect suggestions_left(app) == promised - followed
    app.follow()
    followed += 1
  }

  proposed = app.plan.proposed.map(versine => Int(versine))
  expect by_hand.work(start.stations, proposed).is_accepted()

  // Going back to the survey would be accepted too, but would throw her work away.
  measured = start.measured()
  expect smoothing.roughness(app.plan.proposed, measured) < smoothing.roughness(measured, measured)

  for _ in 0..followed { app.undo() }
  expect app.plan == start
}

test "suggestions close a real curve's design" (size: RealSize, seed: u64) {
  follow_to_the_end(real_curve(size, seed))
}

test "suggestions close a real curve's average" (size: RealSize, seed: u64) {
  curve = real_curve(size, seed)
  follow_to_the_end(curve.with_proposed(smoothing.averaged(curve.measured())))
}

test "suggestions move a real curve clear of a platform" (size: RealSize, seed: u64) {
  follow_to_the_end(crept_curve(size, seed))
}

test "suggestions close a curve of 200 stations, most of which are over their limits" {
  curve = real_curve(200, 200)
  expect curve.verdict().over_limit > 100
  follow_to_the_end(curve)
}

import ./samples { Samples, plan_from }

test "suggestions reach an accepted plan in no more steps than they promised" (samples: Samples) {
  var app = App.new(plan_from(samples))
  app.suggest()
  promised = if app.mode is :suggesting(goal) {
    suggestion.changes_left(app.plan.proposed, goal.proposed)
  } else {
    0
  }

  for _ in 0..promised { app.follow() }
  expect app.plan.is_accepted() and app.mode is :browsing
}

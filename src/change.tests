import ./samples { plan_of }

fn even_curve() -> Plan { plan_of([9, 9, 9, 9, 9, 9], [9, 9, 9, 9, 9, 9]) }

test "a move ramps the track over, and carries all that's beyond it" {
  change = Change.move(1, 3)
  expect effect(even_curve(), change.applied_to(even_curve())) == [0, 0, -2, -4, -4, -4]
  expect change.describe(even_curve())
    == "1 mm from station 1 to station 3 shifts all the track from station 3 on by 4 mm outward."
}

test "a move back along the track shifts it the other way" {
  change = Change.move(4, 1)
  expect effect(even_curve(), change.applied_to(even_curve())) == [0, 0, 2, 4, 6, 6]
  expect change.describe(even_curve()).ends_with("from station 4 on by 6 mm inward.")
}

test "a new versine swings the track farther at each station" {
  change = Change.propose(2, 12)
  expect effect(even_curve(), change.applied_to(even_curve())) == [0, 0, 0, 6, 12, 18]
  expect change.describe(even_curve()).ends_with("a further 6 mm inward at each station.")
}

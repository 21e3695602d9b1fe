import ./samples { plan_of }

fn sharp_curve() -> Plan { plan_of([0, 9000, 9000, 9000, 0], [0, 9000, 9000, 9000, 0]) }

fn sentence(stations: [Size?; 6], plan: Plan = sharp_curve()) -> Text {
  Marks { stations }.describe(plan)
}

test "the corners that are unplaced are named, before any other reason" {
  expect Marks(sharp_curve())
    .describe(sharp_curve())
    .starts_with("Corners 1, 2, 3 and 4 are unplaced.")
  expect sentence([0, 0, none, none, 4, 4]).starts_with("Corners 2 and 3 are unplaced.")
  expect sentence([4, 3, 2, 1, none, 0]).starts_with("Corner 4 is unplaced.")
}

test "any two neighboring marks can be out of order" {
  stations: [Size?; 6] = each(
    [1, 0, 1, 3, 4, 4],
    [0, 1, 1, 3, 4, 4],
    [0, 0, 3, 2, 4, 4],
    [0, 0, 1, 3, 3, 4],
    [0, 0, 1, 3, 4, 3],
  )
  expect sentence(stations).starts_with("The marks are out of order.")
}

test "marks that need too large a versine are refused" {
  expect sentence([0, 0, 2, 2, 4, 4]).contains("a versine would pass 9999")
}

test "the sentence says how the design would stand" {
  plan = plan_of([0, 4, 7, 0], [0, 4, 7, 0], [(2, :bridge)])
  expect sentence([0, 0, 1, 2, 3, 3], plan)
    == "Next: a circle of 5 mm, with Sum 2 ending at 2, 1 station over its limit, and roughness 22."
}

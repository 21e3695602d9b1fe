import ./limit { Limit }
import ./samples { plan_of }

test "the report has every number, and says what's wrong" {
  expect Sheet(plan_of([0, 12, 0], [3, 5, 4], [(1, :bridge)])).report() == """
    Station  Meas  Prop  Diff  Sum 1  Sum 2  Shift  Limit
          0     0     3     3      3      0      0
          1    12     5    -7     -4      3      6  bridge (over)
          2     0     4     4      0     -1     -2

    ✓ Sum 1 closes at 0
    ✗ Sum 2 ends at -1
    ✗ Over the limit at 1 station
    NOT ACCEPTED
    """
}

test "the report counts the stations that it marks as over their limits" {
  limits: List<(Size, Limit)> = [(1, :room(2, 0)), (2, :room(3, none)), (3, :bridge)]
  report = Sheet(plan_of([0, 0, 0, 0], [1, 0, 0, 0], limits)).report()
  expect report.count("(over)") == 2 and report.contains("\n✗ Over the limit at 2 stations\n")
}

test "only a plan that's smoother than the survey is plainly accepted" {
  expect outcome(plan_of([0, 12, 0], [1, 10, 1])) == "ACCEPTED"
  expect outcome(plan_of([0, 12, 0], [-1, 14, -1])) == "ACCEPTED, but no smoother"

  // The bump has become a dip that's just as rough.
  expect outcome(plan_of([0, 12, 0], [8, -4, 8])) == "ACCEPTED, but no smoother"
  expect outcome(plan_of([0, 12, 0], [5, 5, 5])) == "NOT ACCEPTED"
}

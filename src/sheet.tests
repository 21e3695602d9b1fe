import ./samples { plan_of }

test "the report has every number, and says what's wrong" {
  expect Sheet(plan_of([0, 12, 0], [3, 5, 4], [(1, :bridge)])).report() == """
    Station  Meas  Prop  Diff  Sum 1  Sum 2  Shift  Limit
          0     0     3     3      3      0      0
          1    12     5    -7     -4      3      6  bridge (over)
          2     0     4     4      0     -1     -2

    ✓ Sum 1 closes at 0
    ✗ Sum 2 ends at -1
    ✗ Over the limit at 1 station
    NOT ACCEPTED
    """
}

// The verdict in the title, and the two roughnesses that it depends on.
import ../plan { Plan }
import ../samples { kinked, plan_of, practice }
import ../sheet { Sheet }
import ../styles
import ./lesson { frame_after, screen_after, style_of, top_lines }

test "the verdict says if an accepted plan gains nothing" {
  expect screen_after("").contains("curve ACCEPTED, but no smoother\n")
  expect screen_after("a", plan_of([0, 12, 0], [0, 12, 0])).contains("curve ACCEPTED\n")
}

test "only what's met is green" {
  frame = frame_after("", kinked().with_proposed([1, 3, 16, 4, 8, 0]))
  expect style_of(frame, "Sum 1 closes") == styles.good
  expect style_of(frame, each("NOT ACCEPTED", "Sum 2 ends", "Over the limit", "✗ bridge"))
    == styles.bad
  expect style_of(frame_after(""), "ACCEPTED") == styles.good
}

test "the diagrams say how much smoother the proposal is" {
  expect screen_after("a").starts_with(top_lines("NOT ACCEPTED", 72, 16))
}

fn expect_judged(plan: Plan, verdict: Str, measured: Int, proposed: Int) {
  expect screen_after("", plan).starts_with(top_lines(verdict, measured, proposed))
  expect Sheet(plan).report().ends_with("\n{verdict}")
}

test "flattening the transitions is no smoother, and nor is a tie" {
  flat = plan_of([0, 0, 10, 20, 30, 30, 20, 10, 0, 0], [12, 12, 12, 12, 12, 12, 12, 12, 12, 12])
  expect_judged(flat, "ACCEPTED, but no smoother", 40, 48)

  tied = plan_of([0, 10, 20, 20, 10, 0], [10, 10, 10, 10, 10, 10])
  expect_judged(tied, "ACCEPTED, but no smoother", 40, 40)
}

test "a survey may begin or end inside a circle" {
  expect_judged(plan_of([50, 53, 44, 53, 50], [50, 50, 50, 50, 50]), "ACCEPTED", 48, 0)
  expect_judged(plan_of([0, 14, 12, 34, 40], [0, 10, 20, 30, 40]), "ACCEPTED", 76, 20)
}

test "a lone station joins the old track on both sides" {
  lone = plan_of([7], [7])
  expect_judged(lone, "ACCEPTED, but no smoother", 0, 0)
  expect screen_after("9\r", lone).starts_with(top_lines("NOT ACCEPTED", 0, 8))
}

test "eleven averagings leave the practice curve rougher than two" {
  (presses, verdict, proposed) =
    each((0, "ACCEPTED, but no smoother", 428), (2, "NOT ACCEPTED", 48), (11, "NOT ACCEPTED", 54))
  expect screen_after("a".repeat(presses), practice())
    .starts_with(top_lines(verdict, 428, proposed))
}

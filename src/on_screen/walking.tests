// Walking through the sums, a cell at a time.
import ../samples { plan_of }
import ../styles
import ./lesson { frame_after, left, right, screen_after, style_of }

test "the walkthrough marks the cells that it uses, and the one that it fills" {
  frame = frame_after("w", plan_of([111], [333]))
  expect style_of(frame, each("111", "333"))?.color == styles.operand.color
  expect style_of(frame, "222")?.color == styles.accent.color
}

test "the walkthrough hides the cells that it hasn't reached" {
  screen = screen_after("aw{right} ")
  expect screen.contains("\n1 4 6 2 3 · ·") and screen.contains("\n2 16 10 -6 · · ·")
  expect screen.contains("Step 2 of 4") and screen.contains("\nStation 1: 1 + 2 = 3\n")
  expect not screen.contains("✗ bridge")
  expect screen_after("aw{right}{left}") == screen_after("aw")
}

test "the walkthrough ends after the last shift" {
  expect screen_after("aw" + " ".repeat(23)).contains("Station 5: 2 ×")
  expect screen_after("aw" + " ".repeat(24)).contains("That's the whole worksheet.")
}

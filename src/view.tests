// The screen as a whole. Each thing that she can do on it has a file of tests in on_screen/.
import ./samples { kinked, plan_of, practice }
import ./survey
import ./on_screen/lesson { down, end, escape, frame_after, screen_after }

test "the screen shows the worksheet, and why a plan is refused" {
  screen = screen_after("", kinked().with_proposed([0, 7, 10, 8, 8, 0]))
  expect screen.contains("\n2 16 10 -6 -3 3 6") and screen.contains("\nTotal 32 33 1")
  expect screen.contains("\n4 8 8 0 1 1 2 ✗ bridge")
  expect screen.contains("✗ Sum 1 ends at 1 ✗ Sum 2 ends at 2 ✗ Over the limit at 1 station")
  expect screen.contains("NOT ACCEPTED")
}

test "a long curve scrolls, and its large numbers are shown in full" {
  plan = plan_of(List.filled(100, survey.Versine(-9999)), List.filled(100, survey.Versine(9999)))
  expect screen_after(end, plan).contains("\n99 -9999 9999 19998 1999800 98990100 197980200")
}

test "the arrows choose a station" {
  expect ui.highlighted_text(frame_after(down + down)).trim().starts_with("2 ")
}

test "a screen of any size can be drawn" (columns: u8, rows: u8) {
  _ = screen_after("", kinked(), columns, rows)
}

test "the diagrams give way to the worksheet on a screen of 18 rows" {
  (taller, shorter) =
    (screen_after("", practice(), rows: 19), screen_after("", practice(), rows: 18))
  expect taller.contains("\nMeasured versines, roughness 428 Proposed versines, roughness 428\n")
  expect taller.contains("█")
  expect not shorter.contains("roughness") and not shorter.contains("█")
}

test "a shift's bar points to the side that the heading gives" {
  screen = screen_after("", plan_of([0, 0, 0], [2, -6, 4]))
  expect screen.contains("← out in →\n")
  expect screen.contains(" 2 4 │━\n") and screen.contains(" -2 -4 ━│\n")
}

test "the help fits on a standard screen, and Escape closes it" {
  screen = screen_after("?")
  expect screen.contains("Meas Prop The measured") and screen.contains("q Quit, and print")
  expect screen_after("?a{escape}") == screen_after("")
}

import tasks
import ./samples { kinked, plan_of, slipped }
import ./survey
import ./on_screen/lesson {
  Lesson, down, end, escape, frame_after, left, right, screen_after, style_of, up,
}

test "the screen shows the worksheet, and why a plan is refused" {
  screen = screen_after("", kinked().with_proposed([0, 7, 10, 8, 8, 0]))
  expect screen.contains("\n2 16 10 -6 -3 3 6") and screen.contains("\nTotal 32 33 1")
  expect screen.contains("\n4 8 8 0 1 1 2 ✗ bridge")
  expect screen.contains("✗ Sum 1 ends at 1 ✗ Sum 2 ends at 2 ✗ Over the limit at 1 station")
  expect screen.contains("NOT ACCEPTED")
}

test "a long curve scrolls, and its large numbers are shown in full" {
  plan = plan_of(List.filled(100, survey.Versine(-9999)), List.filled(100, survey.Versine(9999)))
  expect screen_after(end, plan).contains("\n99 -9999 9999 19998 1999800 98990100 197980200")
}

test "the arrows choose a station" {
  expect ui.highlighted_text(frame_after(down + down)).trim().starts_with("2 ")
}

test "a screen of any size can be drawn" (columns: u8, rows: u8) {
  _ = screen_after("", kinked(), columns, rows)
}

test "a carried millimeter shows what it would do, and changes nothing yet" {
  screen = screen_after("{down} {down}{down}")
  expect screen.contains("Shift Next") and screen.contains("\n5 0 0 0 0 0 0 -4")
  expect screen.contains("Next: 1 mm from station 1 to station 3")
}

test "putting a millimeter down moves the track beyond it" {
  screen = screen_after("{down} {down}{down} ")
  expect screen.contains("Shift Moved") and screen.contains("\n5 0 0 0 0 -2 -4 -4")
  expect screen.contains("\nTotal 32 32 0")
}

test "a move can be repeated" {
  expect screen_after("{down} {down}{down} ..").contains("\n5 0 0 0 0 -6 -12 -4")
  expect screen_after(".").contains("There's no move to repeat.")
}

test "a millimeter that's put back, or given up, changes nothing" {
  expect screen_after(each("  ", " {down}{up}{escape}")) == screen_after("")
}

test "a move past the largest versine is refused" {
  screen = screen_after(" {down} ", plan_of([5, 9999], [5, 9999]))
  expect screen.contains("from -9999 to 9999") and screen.contains("\n0 5 5 0")
}

test "a reset can be undone" {
  expect screen_after("7\rr").contains("\nTotal 32 32 0")
  expect screen_after("7\rrru").contains("\nTotal 32 39 7")
  expect screen_after("7\rruuu").contains("nothing to undo")
}

test "no keys change the survey, and undo goes back through every plan" (choices: List<u8>) {
  var lesson = Lesson(kinked()), seen = List<Plan>()
  _ = lesson.draw()
  for choice in choices.first_items(60) {
    before = lesson.app.plan
    events = lesson.session.active_events().filter(event => event is not :key(:char('u'), _))
    lesson.session.send_event(events[choice % events.size])
    _ = lesson.draw()
    expect lesson.app.plan.stations == kinked().stations
    if lesson.app.plan != before { seen.push(before) }
  }

  for plan in reverse seen {
    lesson.app.undo()
    expect lesson.app.plan == plan
  }
}

test "averaging proposes smoother versines, which may move a bridge" {
  screen = screen_after("a")
  expect screen.contains("\n2 16 10 -6") and screen.contains("✗ bridge")
}

test "a shift's bar points to the side that the heading gives" {
  screen = screen_after("", plan_of([0, 0, 0], [2, -6, 4]))
  expect screen.contains("← out in →\n")
  expect screen.contains(" 2 4 │━\n") and screen.contains(" -2 -4 ━│\n")
}

test "the walkthrough marks the cells that it uses, and the one that it fills" {
  frame = frame_after("w", plan_of([111], [333]))
  expect style_of(frame, each("111", "333"))?.color == styles.operand.color
  expect style_of(frame, "222")?.color == styles.accent.color
}

test "a suggestion is shown before it's followed" {
  expect screen_after("1\rs").contains("1 suggestion to go. Next: 0 mm in place of 1 at station 0")
  expect screen_after("1\rs{escape}").contains("\nTotal 32 33 1")
  expect screen_after("1\rs\r").contains("\nTotal 32 32 0")
}

test "the station that a suggestion is about is selected" {
  frame = frame_after("s", kinked().with_proposed([0, 4, 16, 5, 8, 0]))
  expect ui.highlighted_text(frame).trim().starts_with("3 ")
}

test "following the suggestions frees the bridge, and keeps the curve smoother" {
  screen = screen_after("as" + "\r".repeat(10))
  expect screen.contains("curve ACCEPTED\n") and screen.contains("rejoins the old track")
}

type LongSize = Int where 300 <= it <= 1000

test "no key keeps her waiting on a long curve" (size: LongSize, at: u16, slip: survey.Versine) {
  set_time_limit(120s)
  plan = slipped(size, at % size, slip)
  var lesson = Lesson(plan)
  _ = lesson.draw()
  for event in lesson.session.active_events() {
    // A test counts this time in steps, so it's the same on any machine.
    tasks.isolated(limits: tasks.Limits { cpu: :total(2s) }, () => {
      var trial = Lesson(plan)
      trial.session.send_event(event)
      _ = trial.draw()
    })
  }
}

test "a long search goes on by itself, and Escape gives it up" {
  plan = slipped(200, 50, 500)
  expect screen_after("s\r{escape}", plan) == screen_after("", plan)

  var lesson = Lesson(plan)
  expect lesson.press("s").contains("Looking for")
  while lesson.app.mode is :searching(_) {
    lesson.session.advance(1ms)
    _ = lesson.draw()
  }

  expect lesson.draw().text().contains("suggestions to go")
}

test "the walkthrough hides the cells that it hasn't reached" {
  screen = screen_after("aw{right} ")
  expect screen.contains("\n1 4 6 2 3 · ·") and screen.contains("\n2 16 10 -6 · · ·")
  expect screen.contains("Step 2 of 4") and screen.contains("\nStation 1: 1 + 2 = 3\n")
  expect not screen.contains("✗ bridge")
  expect screen_after("aw{right}{left}") == screen_after("aw")
}

test "the walkthrough ends after the last shift" {
  expect screen_after("aw" + " ".repeat(23)).contains("Station 5: 2 ×")
  expect screen_after("aw" + " ".repeat(24)).contains("That's the whole worksheet.")
}

test "the help fits on a standard screen, and Escape closes it" {
  screen = screen_after("?")
  expect screen.contains("Meas Prop The measured") and screen.contains("q Quit, and print")
  expect screen_after("?a{escape}") == screen_after("")
}

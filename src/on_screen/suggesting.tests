// Asking for suggestions, waiting for them and following them.
import tasks
import extra/term_ui as ui
import ../samples { kinked, plan_of, slipped }
import ../survey
import ./lesson { Lesson, escape, frame_after, proposed_after, screen_after }

test "a suggestion is shown before it's followed" {
  expect screen_after("1\rs").contains("1 suggestion to go. Next: 0 mm in place of 1 at station 0")
  expect screen_after("1\rs{escape}").contains("\nTotal 32 33 1")
  expect screen_after("1\rs\r").contains("\nTotal 32 32 0")
}

test "the station that a suggestion is about is selected" {
  frame = frame_after("s", kinked().with_proposed([0, 4, 16, 5, 8, 0]))
  expect ui.highlighted_text(frame).trim().starts_with("3 ")
}

test "following the suggestions frees the bridge, and keeps the curve smoother" {
  screen = screen_after("as" + "\r".repeat(10))
  expect screen.contains("curve ACCEPTED\n") and screen.contains("rejoins the old track")
}

test "of two repairs that are equally smooth, the later one is suggested" {
  plan = plan_of([5, 5, 10, 0, 5], [5, 5, 9, 1, 5])
  expect proposed_after("s\r", plan) == [5, 5, 9, 2, 4]
}

test "a suggested move can be repeated" {
  plan = plan_of([0, 6, 5, 8, 0], [0, 5, 5, 9, 0])
  expect proposed_after("s\r", plan) == [0, 6, 5, 8, 0]
  expect proposed_after("s\r.", plan) == [0, 7, 5, 7, 0]
  expect screen_after("s\r.", plan).contains("✗ Sum 2 ends at 2 ")
}

type LongSize = Int where 300 <= it <= 1000

test "no key keeps her waiting on a long curve" (size: LongSize, at: u16, slip: survey.Versine) {
  set_time_limit(120s)
  plan = slipped(size, at % size, slip)
  var lesson = Lesson(plan)
  _ = lesson.draw()
  for event in lesson.session.active_events() {
    // A test counts this time in steps, so it's the same on any machine.
    tasks.isolated(limits: tasks.Limits { cpu: :total(2s) }, () => {
      var trial = Lesson(plan)
      trial.session.send_event(event)
      _ = trial.draw()
    })
  }
}

test "a long search goes on by itself, and Escape gives it up" {
  plan = slipped(200, 50, 500)
  expect screen_after("s\r{escape}", plan) == screen_after("", plan)

  var lesson = Lesson(plan)
  expect lesson.press("s").contains("Looking for")
  while lesson.app.mode is :searching(_) {
    lesson.session.advance(1ms)
    _ = lesson.draw()
  }

  expect lesson.draw().text().contains("suggestions to go")
}

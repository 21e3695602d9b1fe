// Moving millimeters, averaging, resetting and undoing.
import ../plan { Plan }
import ../samples { kinked, plan_of, practice }
import ./lesson { Lesson, down, escape, screen_after, up }

test "a millimeter that's just been picked up says how to carry it" {
  expect screen_after("{down} ", practice())
    .contains("\nCarrying 1 mm from station 1. Use ↑ and ↓ to choose where it goes.\n")
}

test "a carried millimeter shows what it would do, and changes nothing yet" {
  screen = screen_after("{down} {down}{down}")
  expect screen.contains("Shift Next") and screen.contains("\n5 0 0 0 0 0 0 -4")
  expect screen.contains("Next: 1 mm from station 1 to station 3")
}

test "putting a millimeter down moves the track beyond it" {
  screen = screen_after("{down} {down}{down} ")
  expect screen.contains("Shift Moved") and screen.contains("\n5 0 0 0 0 -2 -4 -4")
  expect screen.contains("\nTotal 32 32 0")
}

test "a move can be repeated" {
  expect screen_after("{down} {down}{down} ..").contains("\n5 0 0 0 0 -6 -12 -4")
  expect screen_after(".").contains("There's no move to repeat.")
}

test "a millimeter that's put back, or given up, changes nothing" {
  expect screen_after(each("  ", " {down}{up}{escape}")) == screen_after("")
}

test "a move past the largest versine is refused" {
  screen = screen_after(" {down} ", plan_of([5, 9999], [5, 9999]))
  expect screen.contains("from -9999 to 9999") and screen.contains("\n0 5 5 0")
}

test "a reset can be undone" {
  expect screen_after("7\rr").contains("\nTotal 32 32 0")
  expect screen_after("7\rrru").contains("\nTotal 32 39 7")
  expect screen_after("7\rruuu").contains("nothing to undo")
}

test "no keys change the survey, and undo goes back through every plan" (choices: List<u8>) {
  var lesson = Lesson(kinked()), seen = List<Plan>()
  _ = lesson.draw()
  for choice in choices.first_items(60) {
    before = lesson.app.plan
    events = lesson.session.active_events().filter(event => event is not :key(:char('u'), _))
    lesson.session.send_event(events[choice % events.size])
    _ = lesson.draw()
    expect lesson.app.plan.stations == kinked().stations
    if lesson.app.plan != before { seen.push(before) }
  }

  for plan in reverse seen {
    lesson.app.undo()
    expect lesson.app.plan == plan
  }
}

test "averaging proposes smoother versines, which may move a bridge" {
  screen = screen_after("a")
  expect screen.contains("\n2 16 10 -6") and screen.contains("✗ bridge")
}

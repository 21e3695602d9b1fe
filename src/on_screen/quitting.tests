// Quitting, and the question that q asks after a change.
import ../samples { kinked, practice, slipped }
import ./lesson {
  Lesson, click_on, down, end, escape, frame_after, page_down, proposed_after, quits_after, right,
  screen_after, wheel_down,
}

// The keys that take her to each place where she can be.
fn places() -> List<Text> {
  ["", "{down}1", " {down}", "s", "w ", "?{down}{down}", "d", "d1"]
}

test "with the proposal that was loaded, q quits, whatever she's in the middle of" {
  loaded = kinked().with_proposed([1, 6, 10, 8, 5, 2])
  expect quits_after("{each("", "au", "9\r1\r")}{each(places())}q", loaded)
  expect not quits_after("rq", loaded)
}

test "a slip onto q doesn't end the lesson" {
  expect not quits_after(each("aq", "aqq"), practice())
  expect screen_after("aqq", practice()) == screen_after("a", practice())

  keys = "aqq{down}1q{escape}0\r"
  expect proposed_after(keys, practice())[1] == 10
  expect quits_after("{keys}qy", practice()) and quits_after("auq", practice())
}

test "no one key ends a lesson in which she has changed the proposal" {
  place = each(places())
  for key in u8(1)..=127 {
    if key != 3 { expect not quits_after("a{place}{Char(key)}") }  // 3 is Ctrl-C.
  }
}

test "wherever she is, q asks, and y quits" {
  keys = "a{each(places())}q"
  expect screen_after(keys).contains("Press y to quit") and quits_after("{keys}y")
}

test "any other answer only takes her back to where she was" {
  keys = "a{each(places())}"
  answers: List<Text> = [
    "q",
    "n",
    "Y",
    "a",
    "u",
    "2",
    " ",
    "\r",
    "\t",
    "\x7f",
    "\x19",
    escape,
    down,
    right,
    end,
    page_down,
  ]
  for answer in answers {
    expect not quits_after("{keys}q{answer}y")
    expect frame_after("{keys}q{answer}").runs() == frame_after(keys).runs()
    expect frame_after("{keys}q{answer}{down}").runs() == frame_after("{keys}{down}").runs()
  }
}

test "neither the mouse nor a paste does anything during the question" {
  keys = "a{each(places())}"
  meddling = "{wheel_down}{click_on(4)}{click_on(1)}\x1b[200~y\x1b[201~"
  expect not quits_after("{keys}q{meddling}") and quits_after("{keys}q{meddling}y")
  expect frame_after("{keys}q{meddling}n").runs() == frame_after(keys).runs()
}

test "a long search waits during the question, and then goes on" {
  var lesson = Lesson(slipped(200, 50, 500))
  _ = lesson.press("1\rsq")
  expect lesson.app.mode is :searching(_) and lesson.session.next_timeout() is none
  _ = lesson.press(escape)
  expect lesson.app.mode is :searching(_) and lesson.session.next_timeout() is not none
}

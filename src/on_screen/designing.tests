// Placing marks, previewing a design and laying it out.
import ../plan { Plan }
import ../samples { left_alone, practice }
import ./lesson {
  Lesson, corners, down, end, escape, frame_after, go_to, proposed_after, screen_after,
  single_spaced, style_of, top_lines,
}

fn simple_curve() -> Plan { left_alone([0, 1, 8, 23, 25, 35, 27, 21, 10, 0, 0]) }

test "a design is previewed, and Enter lays it out" {
  keys = "d{corners(1, 4, 6, 9)}"
  var lesson = Lesson(simple_curve())
  screen = single_spaced(lesson.press(keys))
  expect screen.contains(
    "circle of 30 mm, with Sum 2 ending at 0, no station over its limit, and roughness 40."
  )
  expect screen.contains("Shift Next")
    and lesson.app.preview() == [0, 0, -2, 0, -4, 2, -2, 0, 0, 0, 0]
  expect lesson.app.plan == simple_curve()

  expect lesson.press("\r").lines()[0].ends_with("curve ACCEPTED") and lesson.app.mode is :browsing
  expect lesson.app.plan.proposed == [0, 0, 10, 20, 30, 30, 30, 20, 10, 0, 0]
}

test "one undo takes a design back, even if it was laid out twice" {
  keys = "d{corners(1, 4, 6, 9)}\r"
  expect proposed_after("{keys}d\r", simple_curve()) == proposed_after(keys, simple_curve())
  expect proposed_after("{keys}{each("", "d\r")}u", simple_curve()) == simple_curve().proposed
}

test "corners are tried on the practice curve, and suggestions repair the design" {
  (plan, first_try) = (practice(), "d{corners(1, 7, 12, 19)}")
  expect single_spaced(screen_after(first_try, plan))
    .contains("63 mm, with Sum 2 ending at 94, 10 stations over their limits, and roughness 46.")

  keys = "{first_try}{go_to(13)}3"
  expect single_spaced(screen_after(keys, plan))
    .contains("61 mm, with Sum 2 ending at -44, 12 stations over their limits, and roughness 48.")
  expect proposed_after("{keys}\r", plan)
    == [0, 0, 10, 20, 30, 41, 51, 61, 61, 60, 60, 60, 61, 61, 51, 41, 30, 20, 10, 0, 0]
  expect screen_after("{keys}\r", plan).starts_with(top_lines("NOT ACCEPTED", 428, 48))
  expect screen_after("{keys}\rs{"\r".repeat(30)}", plan).contains("curve ACCEPTED\n")
}

test "a design puts a wrong total right" {
  (plan, keys) =
    (left_alone([0, 14, 12, 34, 40]), "{go_to(2)}{each("", "99\r")}d{corners(0, 3, 3, 4)}\r")
  expect proposed_after(keys, plan) == [0, 10, 20, 30, 40]
  expect screen_after(keys, plan).contains("curve ACCEPTED\n")
}

test "a reverse curve is laid out in two stretches" {
  plan = left_alone([0, 12, 17, 22, 7, 2, -17, -28, -28, -17, 0])
  first = "{go_to(5)}0\rd]{corners(0, 2, 3, 5)}\r"
  expect proposed_after(first, plan) == [0, 10, 20, 20, 10, 0, -17, -28, -28, -17, 0]

  both = "{first}d{go_to(5)}[{go_to(10)}]{corners(5, 7, 8, 10)}\r"
  expect proposed_after(both, plan) == [0, 10, 20, 20, 10, 0, -15, -30, -30, -15, 0]
  screen = screen_after(both, plan)
  expect screen.contains("curve ACCEPTED\n")
    and screen.contains("Proposed versines, roughness 80\n")
}

test "marks that give no design have no preview, and Enter does nothing" {
  plan = left_alone([0, 9000, 9000, 9000, 0])
  (keys, reason) = each(
    ("1{end}4", "Corners 2 and 3 are unplaced"),
    (corners(0, 3, 2, 4), "out of order"),
    (corners(1, 1, 3, 4), "out of order"),
    (corners(0, 2, 2, 4), "a versine would pass 9999"),
  )
  screen = screen_after("d{keys}", plan)
  expect screen.contains(reason) and not screen.contains("Next")
  expect screen_after("d{keys}\r", plan) == screen
}

test "the marks are remembered through Escape, a reset and an undo" {
  (plan, keys) = (simple_curve(), "d{corners(1, 4, 6, 9)}")
  expect screen_after("{keys}{escape}", plan) == screen_after("", plan)
  expect screen_after("{keys}{escape}1", plan).contains("Station 9: 1_")
  expect screen_after("{keys}{each("{escape}1{escape}r", "\ru", "\rr")}d", plan)
    == screen_after(keys, plan)
}

test "no other key does anything while she's designing" {
  keys = " {down} d{corners(0, 2, 3, 5)}"
  expect screen_after("{keys}{each("a", "u", "r", ".", "s", "w", "d", "5", "0", "-", " ")}")
    == screen_after(keys)
}

test "her last move can still be repeated after a design" {
  expect proposed_after(" {down} ud{corners(1, 4, 6, 9)}\r.", simple_curve())
    == [-1, 1, 10, 20, 30, 30, 30, 20, 10, 0, 0]
}

test "the bottom line gives the keys for designing in full" {
  expect screen_after("")
    .ends_with("\na average d design w walk space move s suggest u undo ? help q quit")
  expect screen_after("d")
    .ends_with("\n1 2 3 4 corners [ ] stretch's ends enter lay it out escape back q quit")
  frame = frame_after("d{corners(0, 2, 3, 5)}")
  expect style_of(frame, "[ ]") == style_of(frame, "escape")
  expect style_of(frame, "corners") == style_of(frame, "quit")
}

test "marks show beside their stations, even where they share one" {
  (plan, keys) = (left_alone([0, 14, 12, 34, 40]), "d{corners(0, 3, 3, 4)}")
  expect screen_after(keys, plan)
    .contains(each("\n[1 0 0 0 ", "\n1 14 14 ", "\n2 12 12 ", "\n23 3 34 34 ", "\n4] 4 40 40 "))
  expect screen_after("d]4321", plan).contains("\n[1234] 0 0 0 ")

  screen = screen_after("{keys}{each("\r", escape)}", plan)
  expect screen.contains("\n3 34 ") and not screen.has('[') and not screen.has(']')
}

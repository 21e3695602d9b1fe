import tasks
import ./samples { kinked, left_alone, plan_of, practice, slipped }
import ./survey
import ./survey_file
import ./on_screen/lesson {
  Lesson, corners, down, end, escape, frame_after, go_to, left, proposed_after, right, screen_after,
  single_spaced, style_of, top_lines, up,
}

test "the screen shows the worksheet, and why a plan is refused" {
  screen = screen_after("", kinked().with_proposed([0, 7, 10, 8, 8, 0]))
  expect screen.contains("\n2 16 10 -6 -3 3 6") and screen.contains("\nTotal 32 33 1")
  expect screen.contains("\n4 8 8 0 1 1 2 ✗ bridge")
  expect screen.contains("✗ Sum 1 ends at 1 ✗ Sum 2 ends at 2 ✗ Over the limit at 1 station")
  expect screen.contains("NOT ACCEPTED")
}

test "a long curve scrolls, and its large numbers are shown in full" {
  plan = plan_of(List.filled(100, survey.Versine(-9999)), List.filled(100, survey.Versine(9999)))
  expect screen_after(end, plan).contains("\n99 -9999 9999 19998 1999800 98990100 197980200")
}

test "the arrows choose a station" {
  expect ui.highlighted_text(frame_after(down + down)).trim().starts_with("2 ")
}

test "a screen of any size can be drawn" (columns: u8, rows: u8) {
  _ = screen_after("", kinked(), columns, rows)
}

test "a carried millimeter shows what it would do, and changes nothing yet" {
  screen = screen_after("{down} {down}{down}")
  expect screen.contains("Shift Next") and screen.contains("\n5 0 0 0 0 0 0 -4")
  expect screen.contains("Next: 1 mm from station 1 to station 3")
}

test "putting a millimeter down moves the track beyond it" {
  screen = screen_after("{down} {down}{down} ")
  expect screen.contains("Shift Moved") and screen.contains("\n5 0 0 0 0 -2 -4 -4")
  expect screen.contains("\nTotal 32 32 0")
}

test "a move can be repeated" {
  expect screen_after("{down} {down}{down} ..").contains("\n5 0 0 0 0 -6 -12 -4")
  expect screen_after(".").contains("There's no move to repeat.")
}

test "a millimeter that's put back, or given up, changes nothing" {
  expect screen_after(each("  ", " {down}{up}{escape}")) == screen_after("")
}

test "a move past the largest versine is refused" {
  screen = screen_after(" {down} ", plan_of([5, 9999], [5, 9999]))
  expect screen.contains("from -9999 to 9999") and screen.contains("\n0 5 5 0")
}

test "a reset can be undone" {
  expect screen_after("7\rr").contains("\nTotal 32 32 0")
  expect screen_after("7\rrru").contains("\nTotal 32 39 7")
  expect screen_after("7\rruuu").contains("nothing to undo")
}

test "no keys change the survey, and undo goes back through every plan" (choices: List<u8>) {
  var lesson = Lesson(kinked()), seen = List<Plan>()
  _ = lesson.draw()
  for choice in choices.first_items(60) {
    before = lesson.app.plan
    events = lesson.session.active_events().filter(event => event is not :key(:char('u'), _))
    lesson.session.send_event(events[choice % events.size])
    _ = lesson.draw()
    expect lesson.app.plan.stations == kinked().stations
    if lesson.app.plan != before { seen.push(before) }
  }

  for plan in reverse seen {
    lesson.app.undo()
    expect lesson.app.plan == plan
  }
}

test "averaging proposes smoother versines, which may move a bridge" {
  screen = screen_after("a")
  expect screen.contains("\n2 16 10 -6") and screen.contains("✗ bridge")
}

test "a shift's bar points to the side that the heading gives" {
  screen = screen_after("", plan_of([0, 0, 0], [2, -6, 4]))
  expect screen.contains("← out in →\n")
  expect screen.contains(" 2 4 │━\n") and screen.contains(" -2 -4 ━│\n")
}

test "the walkthrough marks the cells that it uses, and the one that it fills" {
  frame = frame_after("w", plan_of([111], [333]))
  expect style_of(frame, each("111", "333"))?.color == styles.operand.color
  expect style_of(frame, "222")?.color == styles.accent.color
}

test "a suggestion is shown before it's followed" {
  expect screen_after("1\rs").contains("1 suggestion to go. Next: 0 mm in place of 1 at station 0")
  expect screen_after("1\rs{escape}").contains("\nTotal 32 33 1")
  expect screen_after("1\rs\r").contains("\nTotal 32 32 0")
}

test "the station that a suggestion is about is selected" {
  frame = frame_after("s", kinked().with_proposed([0, 4, 16, 5, 8, 0]))
  expect ui.highlighted_text(frame).trim().starts_with("3 ")
}

test "following the suggestions frees the bridge, and keeps the curve smoother" {
  screen = screen_after("as" + "\r".repeat(10))
  expect screen.contains("curve ACCEPTED\n") and screen.contains("rejoins the old track")
}

type LongSize = Int where 300 <= it <= 1000

test "no key keeps her waiting on a long curve" (size: LongSize, at: u16, slip: survey.Versine) {
  set_time_limit(120s)
  plan = slipped(size, at % size, slip)
  var lesson = Lesson(plan)
  _ = lesson.draw()
  for event in lesson.session.active_events() {
    // A test counts this time in steps, so it's the same on any machine.
    tasks.isolated(limits: tasks.Limits { cpu: :total(2s) }, () => {
      var trial = Lesson(plan)
      trial.session.send_event(event)
      _ = trial.draw()
    })
  }
}

test "a long search goes on by itself, and Escape gives it up" {
  plan = slipped(200, 50, 500)
  expect screen_after("s\r{escape}", plan) == screen_after("", plan)

  var lesson = Lesson(plan)
  expect lesson.press("s").contains("Looking for")
  while lesson.app.mode is :searching(_) {
    lesson.session.advance(1ms)
    _ = lesson.draw()
  }

  expect lesson.draw().text().contains("suggestions to go")
}

test "the walkthrough hides the cells that it hasn't reached" {
  screen = screen_after("aw{right} ")
  expect screen.contains("\n1 4 6 2 3 · ·") and screen.contains("\n2 16 10 -6 · · ·")
  expect screen.contains("Step 2 of 4") and screen.contains("\nStation 1: 1 + 2 = 3\n")
  expect not screen.contains("✗ bridge")
  expect screen_after("aw{right}{left}") == screen_after("aw")
}

test "the walkthrough ends after the last shift" {
  expect screen_after("aw" + " ".repeat(23)).contains("Station 5: 2 ×")
  expect screen_after("aw" + " ".repeat(24)).contains("That's the whole worksheet.")
}

test "the help fits on a standard screen, and Escape closes it" {
  screen = screen_after("?")
  expect screen.contains("Meas Prop The measured") and screen.contains("q Quit, and print")
  expect screen_after("?a{escape}") == screen_after("")
}

fn simple_curve() -> Plan { left_alone([0, 1, 8, 23, 25, 35, 27, 21, 10, 0, 0]) }

test "a design is previewed, and Enter lays it out" {
  keys = "d{corners(1, 4, 6, 9)}"
  var lesson = Lesson(simple_curve())
  screen = single_spaced(lesson.press(keys))
  expect screen.contains(
    "circle of 30 mm, with Sum 2 ending at 0, no station over its limit, and roughness 40."
  )
  expect screen.contains("Shift Next")
    and lesson.app.preview() == [0, 0, -2, 0, -4, 2, -2, 0, 0, 0, 0]
  expect lesson.app.plan == simple_curve()

  expect lesson.press("\r").lines()[0].ends_with("curve ACCEPTED") and lesson.app.mode is :browsing
  expect lesson.app.plan.proposed == [0, 0, 10, 20, 30, 30, 30, 20, 10, 0, 0]
}

test "one undo takes a design back, even if it was laid out twice" {
  keys = "d{corners(1, 4, 6, 9)}\r"
  expect proposed_after("{keys}d\r", simple_curve()) == proposed_after(keys, simple_curve())
  expect proposed_after("{keys}{each("", "d\r")}u", simple_curve()) == simple_curve().proposed
}

test "corners are tried on the practice curve, and suggestions repair the design" {
  (plan, first_try) = (practice(), "d{corners(1, 7, 12, 19)}")
  expect single_spaced(screen_after(first_try, plan))
    .contains("63 mm, with Sum 2 ending at 94, 10 stations over their limits, and roughness 46.")

  keys = "{first_try}{go_to(13)}3"
  expect single_spaced(screen_after(keys, plan))
    .contains("61 mm, with Sum 2 ending at -44, 12 stations over their limits, and roughness 48.")
  expect proposed_after("{keys}\r", plan)
    == [0, 0, 10, 20, 30, 41, 51, 61, 61, 60, 60, 60, 61, 61, 51, 41, 30, 20, 10, 0, 0]
  expect screen_after("{keys}\r", plan).starts_with(top_lines("NOT ACCEPTED", 428, 48))
  expect screen_after("{keys}\rs{"\r".repeat(30)}", plan).contains("curve ACCEPTED\n")
}

test "a design puts a wrong total right" {
  (plan, keys) =
    (left_alone([0, 14, 12, 34, 40]), "{go_to(2)}{each("", "99\r")}d{corners(0, 3, 3, 4)}\r")
  expect proposed_after(keys, plan) == [0, 10, 20, 30, 40]
  expect screen_after(keys, plan).contains("curve ACCEPTED\n")
}

test "a reverse curve is laid out in two stretches" {
  plan = left_alone([0, 12, 17, 22, 7, 2, -17, -28, -28, -17, 0])
  first = "{go_to(5)}0\rd]{corners(0, 2, 3, 5)}\r"
  expect proposed_after(first, plan) == [0, 10, 20, 20, 10, 0, -17, -28, -28, -17, 0]

  both = "{first}d{go_to(5)}[{go_to(10)}]{corners(5, 7, 8, 10)}\r"
  expect proposed_after(both, plan) == [0, 10, 20, 20, 10, 0, -15, -30, -30, -15, 0]
  screen = screen_after(both, plan)
  expect screen.contains("curve ACCEPTED\n")
    and screen.contains("Proposed versines, roughness 80\n")
}

test "marks that give no design have no preview, and Enter does nothing" {
  plan = left_alone([0, 9000, 9000, 9000, 0])
  (keys, reason) = each(
    ("1{end}4", "Corners 2 and 3 are unplaced"),
    (corners(0, 3, 2, 4), "out of order"),
    (corners(1, 1, 3, 4), "out of order"),
    (corners(0, 2, 2, 4), "a versine would pass 9999"),
  )
  screen = screen_after("d{keys}", plan)
  expect screen.contains(reason) and not screen.contains("Next")
  expect screen_after("d{keys}\r", plan) == screen
}

test "the marks are remembered through Escape, a reset and an undo" {
  (plan, keys) = (simple_curve(), "d{corners(1, 4, 6, 9)}")
  expect screen_after("{keys}{escape}", plan) == screen_after("", plan)
  expect screen_after("{keys}{escape}1", plan).contains("Station 9: 1_")
  expect screen_after("{keys}{each("{escape}1{escape}r", "\ru", "\rr")}d", plan)
    == screen_after(keys, plan)
}

test "no other key does anything while she's designing" {
  keys = " {down} d{corners(0, 2, 3, 5)}"
  expect screen_after("{keys}{each("a", "u", "r", ".", "s", "w", "d", "5", "0", "-", " ")}")
    == screen_after(keys)
}

test "her last move can still be repeated after a design" {
  expect proposed_after(" {down} ud{corners(1, 4, 6, 9)}\r.", simple_curve())
    == [-1, 1, 10, 20, 30, 30, 30, 20, 10, 0, 0]
}

test "the bottom line gives the keys for designing in full" {
  expect screen_after("")
    .ends_with("\na average d design w walk space move s suggest u undo ? help q quit")
  expect screen_after("d")
    .ends_with("\n1 2 3 4 corners [ ] stretch's ends enter lay it out escape back q quit")
  frame = frame_after("d{corners(0, 2, 3, 5)}")
  expect style_of(frame, "[ ]") == style_of(frame, "escape")
  expect style_of(frame, "corners") == style_of(frame, "quit")
}

test "marks show beside their stations, even where they share one" {
  (plan, keys) = (left_alone([0, 14, 12, 34, 40]), "d{corners(0, 3, 3, 4)}")
  expect screen_after(keys, plan)
    .contains(each("\n[1 0 0 0 ", "\n1 14 14 ", "\n2 12 12 ", "\n23 3 34 34 ", "\n4] 4 40 40 "))
  expect screen_after("d]4321", plan).contains("\n[1234] 0 0 0 ")

  screen = screen_after("{keys}{each("\r", escape)}", plan)
  expect screen.contains("\n3 34 ") and not screen.has('[') and not screen.has(']')
}

// Only station 2 has a limit. The proposal shifts that station alone, by an even number.
fn beside_platform(limit: Str, shift: Int = 0) -> Plan {
  (beside, middle) = (15 + shift / 2, 10 - shift)
  survey_file.parse(
    "versine,proposed,limit\n0,,\n15,{beside},\n10,{middle},{limit}\n15,{beside},\n0,,"
  )
}

test "track that's left alone is short of its range" {
  plan = beside_platform("out 10 to 30")
  screen = screen_after("", plan)
  expect screen.contains("curve NOT ACCEPTED\n")
    and screen.contains("✗ Over the limit at 1 station")
  expect screen.contains("\n2 10 10 0 0 0 0 ✗ out 10 to 30 ")
  expect Sheet(plan).report().contains(" 0  out 10 to 30 (short)\n")
}

test "a shift within its range is accepted" {
  (written, shown, shift, verdict) = each(
    ("OUT  10 To 30", "out 10 to 30", -10, "ACCEPTED"),
    ("OUT  10 To 30", "out 10 to 30", -30, "ACCEPTED, but no smoother"),
    ("in 9 to 15", "in 9 to 15", 10, "ACCEPTED, but no smoother"),
    ("in 9 to 15", "in 9 to 15", 14, "ACCEPTED, but no smoother"),
    ("in 0 to 30", "in 0 to 30", 0, "ACCEPTED, but no smoother"),
  )
  plan = beside_platform(written, shift)
  expect screen_after("", plan).contains(each("curve {verdict}\n", " {shift} {shown} "))
  expect Sheet(plan).report().contains(" {shift}  {shown}\n")
}

test "a shift outside its range is short, unless it's beyond the far end" {
  (limit, shift, fault, sentence) = each(
    ("out 10 to 30", 0, "short", "2 × 0 = 0, which is short of"),
    ("out 10 to 30", -8, "short", "= -8, or 8 mm outward, which is short of"),
    ("out 10 to 30", 40, "short", "= 40, or 40 mm inward, which is short of"),
    ("out 10 to 30", -32, "over", "= -32, or 32 mm outward, which is over"),
    ("in 9 to 15", 8, "short", "= 8, or 8 mm inward, which is short of"),
    ("in 9 to 15", 16, "over", "= 16, or 16 mm inward, which is over"),
    ("in 0 to 30", -2, "short", "= -2, or 2 mm outward, which is short of"),
    ("in 30 out 0", -2, "over", "= -2, or 2 mm outward, which is over"),
  )
  plan = beside_platform(limit, shift)
  screen = screen_after("w{right}{right}{right}{down}{down}", plan)
  expect screen.contains("curve NOT ACCEPTED\n") and screen.contains(" {shift} ✗ {limit} ")
  expect screen.contains("{sentence} the limit.\n")
  expect Sheet(plan).report().contains(" {shift}  {limit} ({fault})\n")
}

fn simple_curve_with(limit_at_4: Str) -> Plan {
  survey_file.parse(
    "versine,limit\n0,\n1,\n8,\n23,bridge\n25,{limit_at_4}\n35,in 2 to 6\n27,\n21,\n10,\n0,\n0,"
  )
}

test "a design's preview counts the stations outside their ranges" {
  (plan, keys) = (simple_curve_with("out 4 to 10"), "d{corners(1, 4, 6, 9)}")
  expect screen_after("", plan).contains("✗ Over the limit at 2 stations")
  expect screen_after(keys, plan).contains("no station over its limit")
  expect screen_after("{keys}\r", plan).contains("curve ACCEPTED\n")
  expect screen_after("{keys}\rr", plan).contains("curve NOT ACCEPTED\n")
  expect screen_after(keys, simple_curve_with("out 6 to 10")).contains("1 station over its limit")
}

test "following the suggestions takes the track into its range" {
  screen = screen_after("s" + "\r".repeat(20), beside_platform("out 10 to 30"))
  expect screen.contains("curve ACCEPTED\n") and screen.contains("rejoins the old track")
}

test "a range that can only just be met opens, and the suggestions meet it" {
  (rows, shown) = each(
    ("0,out 0 to 30\n15,\n10,\n15,\n0,", " 0  out 0 to 30\n"),
    ("0,\n15,\n10,out 5 to 6\n15,\n0,", " -6  out 5 to 6\n"),
    ("9990,\n9990,\n9990,out 10 to 30\n9990,\n9990,", " -10  out 10 to 30\n"),
  )
  plan = survey_file.parse("versine,limit\n{rows}")
  followed = plan.with_proposed(proposed_after("s" + "\r".repeat(20), plan))
  expect followed.is_accepted() and Sheet(followed).report().contains(shown)
}

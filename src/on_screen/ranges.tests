// Limits that make the track move, such as `out 10 to 30`.
import ../plan { Plan }
import ../sheet { Sheet }
import ../survey_file
import ./lesson { corners, down, proposed_after, right, screen_after }

// Only station 2 has a limit. The proposal shifts that station alone, by an even number.
fn beside_platform(limit: Str, shift: Int = 0) -> Plan {
  (beside, middle) = (15 + shift / 2, 10 - shift)
  survey_file.parse(
    "versine,proposed,limit\n0,,\n15,{beside},\n10,{middle},{limit}\n15,{beside},\n0,,"
  )
}

test "track that's left alone is short of its range" {
  plan = beside_platform("out 10 to 30")
  screen = screen_after("", plan)
  expect screen.contains("curve NOT ACCEPTED\n")
    and screen.contains("✗ Over the limit at 1 station")
  expect screen.contains("\n2 10 10 0 0 0 0 ✗ out 10 to 30 ")
  expect Sheet(plan).report().contains(" 0  out 10 to 30 (short)\n")
}

test "a shift within its range is accepted" {
  (written, shown, shift, verdict) = each(
    ("OUT  10 To 30", "out 10 to 30", -10, "ACCEPTED"),
    ("OUT  10 To 30", "out 10 to 30", -30, "ACCEPTED, but no smoother"),
    ("in 9 to 15", "in 9 to 15", 10, "ACCEPTED, but no smoother"),
    ("in 9 to 15", "in 9 to 15", 14, "ACCEPTED, but no smoother"),
    ("in 0 to 30", "in 0 to 30", 0, "ACCEPTED, but no smoother"),
  )
  plan = beside_platform(written, shift)
  expect screen_after("", plan).contains(each("curve {verdict}\n", " {shift} {shown} "))
  expect Sheet(plan).report().contains(" {shift}  {shown}\n")
}

test "a shift outside its range is short, unless it's beyond the far end" {
  (limit, shift, fault, sentence) = each(
    ("out 10 to 30", 0, "short", "2 × 0 = 0, which is short of"),
    ("out 10 to 30", -8, "short", "= -8, or 8 mm outward, which is short of"),
    ("out 10 to 30", 40, "short", "= 40, or 40 mm inward, which is short of"),
    ("out 10 to 30", -32, "over", "= -32, or 32 mm outward, which is over"),
    ("in 9 to 15", 8, "short", "= 8, or 8 mm inward, which is short of"),
    ("in 9 to 15", 16, "over", "= 16, or 16 mm inward, which is over"),
    ("in 0 to 30", -2, "short", "= -2, or 2 mm outward, which is short of"),
    ("in 30 out 0", -2, "over", "= -2, or 2 mm outward, which is over"),
  )
  plan = beside_platform(limit, shift)
  screen = screen_after("w{right}{right}{right}{down}{down}", plan)
  expect screen.contains("curve NOT ACCEPTED\n") and screen.contains(" {shift} ✗ {limit} ")
  expect screen.contains("{sentence} the limit.\n")
  expect Sheet(plan).report().contains(" {shift}  {limit} ({fault})\n")
}

fn simple_curve_with(limit_at_4: Str) -> Plan {
  survey_file.parse(
    "versine,limit\n0,\n1,\n8,\n23,bridge\n25,{limit_at_4}\n35,in 2 to 6\n27,\n21,\n10,\n0,\n0,"
  )
}

test "a design's preview counts the stations outside their ranges" {
  (plan, keys) = (simple_curve_with("out 4 to 10"), "d{corners(1, 4, 6, 9)}")
  expect screen_after("", plan).contains("✗ Over the limit at 2 stations")
  expect screen_after(keys, plan).contains("no station over its limit")
  expect screen_after("{keys}\r", plan).contains("curve ACCEPTED\n")
  expect screen_after("{keys}\rr", plan).contains("curve NOT ACCEPTED\n")
  expect screen_after(keys, simple_curve_with("out 6 to 10")).contains("1 station over its limit")
}

test "following the suggestions takes the track into its range" {
  screen = screen_after("s" + "\r".repeat(20), beside_platform("out 10 to 30"))
  expect screen.contains("curve ACCEPTED\n") and screen.contains("rejoins the old track")
}

test "a range that can only just be met opens, and the suggestions meet it" {
  (rows, shown) = each(
    ("0,out 0 to 30\n15,\n10,\n15,\n0,", " 0  out 0 to 30\n"),
    ("0,\n15,\n10,out 5 to 6\n15,\n0,", " -6  out 5 to 6\n"),
    ("9990,\n9990,\n9990,out 10 to 30\n9990,\n9990,", " -10  out 10 to 30\n"),
  )
  plan = survey_file.parse("versine,limit\n{rows}")
  followed = plan.with_proposed(proposed_after("s" + "\r".repeat(20), plan))
  expect followed.is_accepted() and Sheet(followed).report().contains(shown)
}

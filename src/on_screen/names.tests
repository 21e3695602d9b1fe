// How stations' names are fitted on the screen.
import ../plan { Plan }
import ../sheet { Sheet }
import ../survey_file
import ../view { commentary }
import ./lesson { Lesson, down, escape, frame_after, screen_after, single_spaced }

// A flat curve whose stations are named by a prefix, and then 400, 410 and 420.
fn named(prefix: Str) -> Plan {
  rows = [400, 410, 420].map(meters => "{prefix}{meters},9,bridge")
  survey_file.parse("station,versine,limit\n{rows.join("\n")}")
}

test "long names don't hide the side that a move shifts the track to" {
  expect screen_after(" {down} s", named("Up Main km 123+")).contains("inward.")
}

test "long names that begin alike can be told apart" {
  expect screen_after("", named("Up Main km 123+")).contains("\nUp Main km 123+410 9 9 ")
  expect screen_after("", named("North Junction Up Main km 123+")).contains("\n123+410 9 9 ")
}

test "a name that's still too long loses its middle" {
  expect screen_after("", named("Line 4 North_Junction_Up_Main_km_123+"))
    .contains("\nNorth_Juncti…n_km_123+410 9 9 ")
}

test "names that differ only in the middle show that part, unless there's room for all" {
  plan = survey_file.parse("""
    station,versine,limit
    Up Main km 112+000 left rail,0,
    Up Main km 112+010 left rail,15,
    Up Main km 112+020 left rail,10,out 10 to 30
    Up Main km 112+030 left rail,15,
    Up Main km 112+040 left rail,0,
    """)
  wide = screen_after("", plan, columns: 120)
  for at, station in plan.stations {
    expect screen_after("", plan).contains("\n112+0{at}0 {station.measured} ")
    expect wide.contains("\n{station.name} ") and Sheet(plan).report().contains(station.name)
  }

  expect screen_after("7", plan).contains("Station Up Main km 112+000 left rail: 7_")
}

type PrefixWidth = Int where 0 <= it <= 70
type ScreenWidth = Int where 80 <= it <= 200

type WordCount = Int where 0 <= it <= 8

test "whatever words surround a station's distance, its row shows that whole" (
  before: WordCount,
  after: WordCount,
  columns: ScreenWidth,
) {
  distances = [990, 1000, 1010].map(meters => "{meters / 1000}+{(meters % 1000).zero_pad(3)}")
  names =
    distances.map(distance => "Süd 本線 ".repeat(before) + distance + " left rail".repeat(after))
  plan = survey_file.parse("station,versine\n{names.map(name => "{name},9").join("\n")}")
  rows = screen_after("", plan, columns)
    .lines()
    .filter_map(line => { line.strip_suffix(" 9 9 0 0 0 0 │").map(name => "{name}") })

  expect rows == distances or rows == names
  if names[0].size + 60 <= columns { expect rows == names }
}

test "a name hides no number or sentence, and is whole if there's room" (
  width: PrefixWidth,
  columns: ScreenWidth,
) {
  prefix = "x".repeat(width)
  var lesson = Lesson(named(prefix), columns)
  for key in [" ", down, " ", "s", escape, "w", escape, "7", "\r"] {
    screen = single_spaced(lesson.press(key))
    expect screen.contains(single_spaced(commentary(lesson.app)))
    expect screen.count(" bridge") == 3  // The limit is beyond all the numbers.
    if width + 60 <= columns { expect screen.contains("{prefix}420 9 9 ") }
  }
}

test "the marks push no number off the screen, and no column from its heading" (
  width: PrefixWidth,
) {
  lines = frame_after("d]4321", named("x".repeat(width))).text().lines()
  expect lines.count(line => line.contains(" bridge") and line.contains("│")) == 3

  ends = [("Station", "Meas"), ("[1234]", " 9"), ("Total", " 27")].map(((first, measured)) => {
    line = lines.first_where(shown => shown.trim().starts_with(first)) else panic("no {first}")
    line.cut_text(measured).0.char_count() + measured.size
  })

  expect ends.all(at => at == ends[0])
}

test "a name of two lines doesn't hide the walkthrough's sum" {
  plan = survey_file.parse("station,versine,proposed\n\"14\nBridge\",4,7")
  expect screen_after("w", plan).contains("\nStation 14 Bridge: 7 - 4 = 3\n")
}

// A Session runs the view with no terminal.
import extra/tui { Frame }
import ./samples { plan_of }
import ./survey

const escape = "\x1b"
const up = "\x1b[A"
const down = "\x1b[B"
const right = "\x1b[C"
const left = "\x1b[D"
const end = "\x1b[F"

// A kink at station 2, and a bridge at station 4.
fn kinked() -> Plan {
  plan_of([0, 4, 16, 4, 8, 0], [0, 4, 16, 4, 8, 0], [(4, :bridge)])
}

fn render(edit session: ui.Session, edit app: App) -> Frame {
  session.render((edit provider) => with ui.View = edit provider { show(edit app) })
}

fn frame_after(keys: Str, plan: Plan = kinked()) -> Frame {
  var app = App.new(plan), session = ui.Session.new((80, 24))
  session.send_keys(keys, uses_alt: false)
  render(edit session, edit app)
}

// Returns the text on the screen after these keys, with single spaces between its words.
fn screen_after(keys: Str, plan: Plan = kinked()) -> Text {
  frame_after(keys, plan).text().lines().map(line => line.words().list().join(" ")).join("\n")
}

test "the screen shows the worksheet, and why a plan is refused" {
  screen = screen_after("", kinked().with_proposed([0, 7, 10, 8, 8, 0]))
  expect screen.contains("\n2 16 10 -6 -3 3 6") and screen.contains("\nTotal 32 33 1")
  expect screen.contains("\n4 8 8 0 1 1 2 ✗ bridge")
  expect screen.contains("✗ Sum 1 ends at 1 ✗ Sum 2 ends at 2 ✗ Over the limit at 1 station")
  expect screen.contains("NOT ACCEPTED")
}

test "a long curve scrolls, and its large numbers are shown in full" {
  plan = plan_of(List.filled(100, survey.Versine(-9999)), List.filled(100, survey.Versine(9999)))
  expect screen_after(end, plan).contains("\n99 -9999 9999 19998 1999800 98990100 197980200")
}

test "the arrows choose a station" {
  expect ui.highlighted_text(frame_after(down + down)).trim().starts_with("2 ")
}

test "a screen of any size can be drawn" (columns: u8, rows: u8) {
  var app = App.new(kinked()), session = ui.Session.new((Int(columns), Int(rows)))
  _ = render(edit session, edit app)
}

test "a carried millimeter shows what it would do, and changes nothing yet" {
  screen = screen_after("{down} {down}{down}")
  expect screen.contains("Shift Next") and screen.contains("\n5 0 0 0 0 0 0 -4")
  expect screen.contains("Next: 1 mm from station 1 to station 3")
}

test "putting a millimeter down moves the track beyond it" {
  screen = screen_after("{down} {down}{down} ")
  expect screen.contains("Shift Moved") and screen.contains("\n5 0 0 0 0 -2 -4 -4")
  expect screen.contains("\nTotal 32 32 0")
}

test "a move can be repeated" {
  expect screen_after("{down} {down}{down} ..").contains("\n5 0 0 0 0 -6 -12 -4")
  expect screen_after(".").contains("There's no move to repeat.")
}

test "a millimeter that's put back, or given up, changes nothing" {
  expect screen_after(each("  ", " {down}{up}{escape}")) == screen_after("")
}

test "a move past the largest versine is refused" {
  screen = screen_after(" {down} ", plan_of([5, 9999], [5, 9999]))
  expect screen.contains("from -9999 to 9999") and screen.contains("\n0 5 5 0")
}

test "a typed versine is proposed at Enter" {
  expect screen_after("{down}-79\x7f").contains("Station 1: -7_")
  expect screen_after("{down}-79\x7f\r").contains("\n1 4 -7 -11 -11 0 0")
  expect screen_after("7{escape}") == screen_after("")
}

test "a typed versine that's no number, or too large, is refused" {
  screen = screen_after("{each("-", "1-1", "10000", "99999999999999999999")}\r")
  expect screen.contains("from -9999 to 9999") and screen.contains("\nTotal 32 32 0")
}

test "a reset can be undone" {
  expect screen_after("7\rr").contains("\nTotal 32 32 0")
  expect screen_after("7\rrru").contains("\nTotal 32 39 7")
  expect screen_after("7\rruuu").contains("nothing to undo")
}

test "no keys change the survey, and undo goes back through every plan" (choices: List<u8>) {
  var app = App.new(kinked()), session = ui.Session.new((80, 24)), seen = List<Plan>()
  _ = render(edit session, edit app)
  for choice in choices.first_items(60) {
    before = app.plan
    events = session.active_events().filter(event => event is not :key(:char('u'), _))
    session.send_event(events[choice % events.size])
    _ = render(edit session, edit app)
    expect app.plan.stations == kinked().stations
    if app.plan != before { seen.push(before) }
  }

  for plan in reverse seen {
    app.undo()
    expect app.plan == plan
  }
}

test "averaging proposes smoother versines, which may move a bridge" {
  screen = screen_after("a")
  expect screen.contains("\n2 16 10 -6") and screen.contains("✗ bridge")
}

test "the verdict says if an accepted plan gains nothing" {
  expect screen_after("").contains("curve ACCEPTED, but no smoother\n")
  expect screen_after("a", plan_of([0, 12, 0], [0, 12, 0])).contains("curve ACCEPTED\n")
}

test "a suggestion is shown before it's followed" {
  expect screen_after("1\rs").contains("1 suggestion to go. Next: 0 mm in place of 1 at station 0")
  expect screen_after("1\rs{escape}").contains("\nTotal 32 33 1")
  expect screen_after("1\rs\r").contains("\nTotal 32 32 0")
}

test "following the suggestions frees the bridge, and keeps the curve smoother" {
  screen = screen_after("as" + "\r".repeat(10))
  expect screen.contains("curve ACCEPTED\n") and screen.contains("rejoins the old track")
}

test "the walkthrough hides the cells that it hasn't reached" {
  screen = screen_after("aw{right} ")
  expect screen.contains("\n1 4 6 2 3 · ·") and screen.contains("\n2 16 10 -6 · · ·")
  expect screen.contains("Step 2 of 4") and screen.contains("\nStation 1: 1 + 2 = 3\n")
  expect not screen.contains("✗ bridge")
  expect screen_after("aw{right}{left}") == screen_after("aw")
}

test "the walkthrough ends after the last shift" {
  expect screen_after("aw" + " ".repeat(23)).contains("Station 5: 2 ×")
  expect screen_after("aw" + " ".repeat(24)).contains("That's the whole worksheet.")
}

test "the diagrams say how much smoother the proposal is" {
  expect screen_after("a")
    .contains("Measured versines, roughness 60 Proposed versines, roughness 8")
}

test "the help fits on a standard screen, and Escape closes it" {
  screen = screen_after("?")
  expect screen.contains("Meas Prop The measured") and screen.contains("q Quit, and print")
  expect screen_after("?a{escape}") == screen_after("")
}

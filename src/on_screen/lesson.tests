// Runs the view with no terminal, for the tests that press keys and read the screen.
import extra/term_ui as ui
import extra/tui { Frame, Style }
import ../app { App }
import ../plan { Plan }
import ../samples { kinked }
import ../survey { Versine }
import ../view

pub const escape = "\x1b"
pub const up = "\x1b[A"
pub const down = "\x1b[B"
pub const right = "\x1b[C"
pub const left = "\x1b[D"
pub const home = "\x1b[H"
pub const end = "\x1b[F"
pub const page_up = "\x1b[5~"
pub const page_down = "\x1b[6~"
pub const wheel_up = "\x1b[<64;5;10M"
pub const wheel_down = "\x1b[<65;5;10M"

pub fn go_to(at: Size) -> Text { home + down.repeat(at) }

// The keys that put a design's corners 1 to 4 at these stations.
pub fn corners(one: Size, two: Size, three: Size, four: Size) -> Text {
  "{go_to(one)}1{go_to(two)}2{go_to(three)}3{go_to(four)}4"
}

// Until the list scrolls, station 0 is on the seventh row of a screen of 80 by 24.
pub fn click_on(station: Size) -> Text { "\x1b[<0;5;{7 + station}M\x1b[<0;5;{7 + station}m" }

pub data Lesson { app: App, session: ui.Session }

pub fn Lesson.new(plan: Plan, columns: Int = 80, rows: Int = 24) -> Lesson {
  Lesson { app: App.new(plan), session: ui.Session.new((columns, rows)) }
}

// Handles the events that have been sent, and draws the screen.
pub fn Lesson.draw(edit self) -> Frame {
  @session.render((edit provider) => with ui.View = edit provider { view.show(edit @app) })
}

// Returns the text on the screen after these keys, with single spaces between each line's words.
pub fn Lesson.press(edit self, keys: Str) -> Text {
  @session.send_keys(keys, uses_alt: false)
  @draw().text().lines().map(line => single_spaced(line)).join("\n")
}

pub fn single_spaced(text: Str) -> Text { text.words().list().join(" ") }

// Each of these opens a new lesson, and presses some keys.
pub fn screen_after(keys: Str, plan: Plan = kinked(), columns: Int = 80, rows: Int = 24) -> Text {
  var lesson = Lesson(plan, columns, rows)
  lesson.press(keys)
}

pub fn frame_after(keys: Str, plan: Plan = kinked()) -> Frame {
  var lesson = Lesson(plan)
  lesson.session.send_keys(keys, uses_alt: false)
  lesson.draw()
}

pub fn proposed_after(keys: Str, plan: Plan) -> List<Versine> {
  lesson_after(keys, plan).app.plan.proposed
}

pub fn quits_after(keys: Str, plan: Plan = kinked()) -> Bool {
  lesson_after(keys, plan).session.has_quit()
}

fn lesson_after(keys: Str, plan: Plan) -> Lesson {
  var lesson = Lesson(plan)
  _ = lesson.press(keys)
  lesson
}

pub fn style_of(frame: Frame, text: Str) -> Style? {
  frame.runs().flat_map(line => line).first_where(run => run.text.contains(text))?.style
}

// The title with its verdict, and the line above the diagrams.
pub fn top_lines(verdict: Str, measured: Int, proposed: Int) -> Text {
  """
    Smoothing a railway curve {verdict}
    Measured versines, roughness {measured} Proposed versines, roughness {proposed}

    """
}

// What the screen shows, and what each key does.
import extra/term_ui as ui
import extra/tui { Run }
import ./app { App }
import ./charts
import ./help
import ./marks { Mark }
import ./plan { Plan }
import ./sheet { Sheet, checks, outcome }
import ./sheet_view
import ./styles
import ./suggestion
import ./walkthrough { Stage, Step }

// With less room than this, the worksheet gets it all.
const min_rows_for_diagrams = 14

const max_commentary_rows = 7

// This runs several times for each event. Drawing changes nothing, and the app only changes in
// answer to a key, the mouse or the search's timer.
pub fn show(edit app: App) {
  var highlighted = app.selected
  title_line(app.plan)
  ui.with_size((columns, rows) => {
    if rows >= min_rows_for_diagrams { charts.versine_diagrams(app.plan, app.selected, rows / 4) }
    highlighted = sheet_view.show(app, columns)
  })

  check_line(app.plan)
  commentary_lines(app)
  if app.mode is :reading_help { help_dialog(edit app) }

  // All else waits during the question. Its dialog alone wouldn't stop a timer, or a handler that
  // intercepts keys.
  if app.is_asking_to_quit { quit_dialog(edit app) } else { handle_events(edit app, highlighted) }
  key_line(app)
}

fn handle_events(edit app: App, highlighted: Size) {
  choose_station(edit app, highlighted, is_by_key: app.mode is :typing(_) and is_list_key_pressed())
  match app.mode {
    :browsing => browsing_keys(edit app)
    :carrying(_) => if ui.is_pressed(:char(' '), help: "put it down") { app.finish_change() }
    :typing(_) => typing_keys(edit app)
    :designing => designing_keys(edit app)
    :searching(_) => if ui.every("search", 1ms) { app.keep_searching() }
    :suggesting(_) => if ui.is_pressed(:enter, help: "follow it") { app.follow() }
    :walking(stage) => walking_keys(edit app, stage)
    :reading_help => {}  // Its dialog has its keys.
  }

  leaving_keys(edit app)
}

// The mouse only chooses a station by moving the highlight. The list's keys choose one even at an
// end, where they can't move it, so they always finish a number.
fn choose_station(edit app: App, highlighted: Size, is_by_key: Bool) {
  claim if highlighted == (old app).selected and not is_by_key { identical(app, old app) }

  if is_by_key or highlighted != app.selected { app.select(highlighted) }
}

// This only looks at the key, which then goes on to the list.
fn is_list_key_pressed() -> Bool {
  var is_pressed = false
  ui.intercept_keys(event => {
    is_pressed = event is :key(:up | :down | :page_up | :page_down | :home | :end, :plain)
    false
  })

  is_pressed
}

fn leaving_keys(edit app: App) {
  if app.mode is not :browsing and ui.is_pressed(:escape, help: "back") { app.cancel() }
  if ui.is_pressed(:char('q'), help: "quit") {
    if app.has_changed_proposal() { app.ask_to_quit() } else { ui.quit() }
  }
}

fn quit_dialog(edit app: App) {
  ui.dialog("quit", "Quit?", () => {
    ui.text("Your changes to the proposal won't be saved.")
    ui.text("Press y to quit and print the worksheet, or any other key to go back.")
    if ui.is_pressed(:char('y'), help: "quit and print the worksheet") { ui.quit() }
    ui.intercept_keys(event => {
      match event {
        :key(:char('y'), :plain) => return false
        :key(:char('c' | 'z'), :ctrl) => return false  // These still interrupt and suspend.
        :key(_, _) => app.carry_on()
        else => {}
      }

      true
    })
  })
}

fn help_dialog(edit app: App) {
  ui.dialog("help", "Help (↑ ↓ to scroll)", width: :fixed(78), height: :fixed(23), () => {
    help.show()
    leaving_keys(edit app)  // A dialog takes every key.
  })
}

fn browsing_keys(edit app: App) {
  if ui.is_pressed(:char('a'), help: "average") { app.average() }
  if ui.is_pressed(:char('d'), help: "design") { app.start_designing() }
  if ui.is_pressed(:char('w'), help: "walk") { app.start_stage(:subtract) }
  if ui.is_pressed(:char(' '), help: "move") { app.pick_up() }
  if ui.is_pressed(:char('.')) { app.repeat_move() }
  if ui.is_pressed(:char('s'), help: "suggest") { app.suggest() }
  if ui.is_pressed(:char('u'), help: "undo") { app.undo() }
  if ui.is_pressed(:char('r')) { app.reset() }
  if ui.is_pressed(:char('?'), help: "help") { app.open_help() }
  for char in "-0123456789".chars {
    if ui.is_pressed(:char(char)) { app.type_char(char) }
  }
}

fn designing_keys(edit app: App) {
  for mark in Mark.all {
    if ui.is_pressed(:char(mark.symbol)) { app.place(mark) }
  }

  if ui.is_pressed(:enter, help: "lay it out") { app.lay_out() }
}

fn walking_keys(edit app: App, stage: Stage) {
  if ui.is_pressed(:char(' '), help: "next cell") { app.next_step() }
  if stage.next() is some(next) and ui.is_pressed(:right, help: "next step") {
    app.start_stage(next)
  }

  if stage.previous() is some(previous) and ui.is_pressed(:left, help: "step before") {
    app.start_stage(previous)
  }
}

fn typing_keys(edit app: App) {
  if ui.is_pressed(:enter, help: "propose it") { app.finish_change() }
  if ui.is_pressed(:backspace) { app.erase_char() }

  // A character that can't be in a number is kept too, or 12.5 would become 125. Only q is passed
  // on, to `leaving_keys`.
  ui.on_event(event => {
    :key(:char(char), :plain) = event else return false
    if char == 'q' { return false }
    app.type_char(char)
    true
  })
}

// The marks' keys are listed in groups, since they wouldn't fit one by one.
fn key_line(app: App) {
  ui.row(gap: 2, () => {
    if app.mode is :designing {
      key_group("1 2 3 4", "corners")
      key_group("[ ]", "stretch's ends")
    }

    ui.key_help()
  })
}

fn key_group(keys: Str, meaning: Str) {
  ui.styled_text([
    Run { text: "{keys} ", style: styles.plain },
    Run { text: meaning, style: styles.muted },
  ])
}

// Two rows are always kept, so that the worksheet only gives way for long names or a narrow screen.
fn commentary_lines(app: App) {
  ui.row(height: :at_most(max_commentary_rows), () => {
    ui.column(width: :fixed(0), height: :fixed(2), () => {})
    ui.text(commentary(app), width: :fill)
  })
}

pub fn commentary(app: App) -> Text {
  next = app.pending().map(change => "Next: {change.describe(app.plan)}")
  match app.mode {
    :browsing | :reading_help => app.message
    :typing(typed) => "Station {app.plan.stations[app.selected].name}: {typed}_  {next else ""}"
    :designing => app.marks.describe(app.plan)
    :walking(stage) => Step { stage, at: app.selected }.explain(Sheet(app.plan))
    :searching(_) => "Looking for an accepted plan that's close to your proposal…"
    :suggesting(goal) => {
      left = suggestion.changes_left(app.plan.proposed, goal.proposed)
      "{left.with_noun("suggestion", "suggestions")} to go. {next else ""}"
    }
    :carrying(from) => {
      if next is some(description) { return description }
      "Carrying 1 mm from station {app.plan.stations[from].name}. Use ↑ and ↓ to choose where it goes."
    }
  }
}

fn title_line(plan: Plan) {
  ui.row(gap: 2, () => {
    ui.label("Smoothing a railway curve", style: styles.heading, width: :fill)
    ui.label(outcome(plan), style: if plan.is_accepted() { styles.good } else { styles.bad })
  })
}

// This is one line of text, and not a row of labels, so that the sums are the last to be cut short.
fn check_line(plan: Plan) {
  runs = checks(plan.verdict()).map(check => Run {
    text: "{check.text}  ",
    style: if check.is_met { styles.good } else { styles.bad },
  })

  ui.styled_text(runs, wraps: false)
}

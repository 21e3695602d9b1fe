// What the screen shows, and what each key does.
import extra/term_ui as ui
import extra/tui { Run }
import ./app { App }
import ./charts
import ./help
import ./marks { Mark }
import ./plan { Plan }
import ./sheet { Sheet, checks, outcome }
import ./sheet_view
import ./styles
import ./suggestion
import ./walkthrough { Stage, Step }

// With less room than this, the worksheet gets it all.
const min_rows_for_diagrams = 14

const max_commentary_rows = 7

// This runs several times for each key, so the plan may only change inside a key's handler.
pub fn show(edit app: App) {
  title_line(app.plan)
  ui.with_size((columns, rows) => {
    if rows >= min_rows_for_diagrams { charts.versine_diagrams(app.plan, app.selected, rows / 4) }
    app.select(sheet_view.show(app, Sheet(app.plan), columns))
  })

  check_line(app.plan)
  commentary_lines(app)
  handle_keys(edit app)
  key_line(app)
}

fn handle_keys(edit app: App) {
  match app.mode {
    :browsing => browsing_keys(edit app)
    :carrying(_) => if ui.is_pressed(:char(' '), help: "put it down") { app.finish_change() }
    :typing(_) => if not app.is_asking_to_quit { typing_keys(edit app) }
    :designing => designing_keys(edit app)
    :searching(_) => if not app.is_asking_to_quit and ui.every("search", 1ms) {
      app.keep_searching()
    }
    :suggesting(_) => if ui.is_pressed(:enter, help: "follow it") { app.follow() }
    :walking(stage) => walking_keys(edit app, stage)
    :reading_help => help_dialog(edit app)
  }

  leaving_keys(edit app)
  if app.is_asking_to_quit { quit_dialog(edit app) }
}

fn leaving_keys(edit app: App) {
  if app.mode is not :browsing and ui.is_pressed(:escape, help: "back") { app.cancel() }
  if ui.is_pressed(:char('q'), help: "quit") {
    if app.has_changed_proposal() { app.ask_to_quit() } else { ui.quit() }
  }
}

fn quit_dialog(edit app: App) {
  ui.dialog("quit", "Quit?", () => {
    ui.text("Your changes to the proposal won't be saved.")
    ui.text("Press y to quit and print the worksheet, or any other key to go back.")
    if ui.is_pressed(:char('y'), help: "quit and print the worksheet") { ui.quit() }
    ui.intercept_keys(event => {
      match event {
        :key(:char('y'), :plain) => return false
        :key(:char('c' | 'z'), :ctrl) => return false  // These still interrupt and suspend.
        :key(_, _) => app.carry_on()
        else => {}
      }

      true
    })
  })
}

fn help_dialog(edit app: App) {
  ui.dialog("help", "Help (↑ ↓ to scroll)", width: :fixed(78), height: :fixed(23), () => {
    help.show()
    leaving_keys(edit app)  // A dialog takes every key.
  })
}

fn browsing_keys(edit app: App) {
  if ui.is_pressed(:char('a'), help: "average") { app.average() }
  if ui.is_pressed(:char('d'), help: "design") { app.start_designing() }
  if ui.is_pressed(:char('w'), help: "walk") { app.start_stage(:subtract) }
  if ui.is_pressed(:char(' '), help: "move") { app.pick_up() }
  if ui.is_pressed(:char('.')) { app.repeat_move() }
  if ui.is_pressed(:char('s'), help: "suggest") { app.suggest() }
  if ui.is_pressed(:char('u'), help: "undo") { app.undo() }
  if ui.is_pressed(:char('r')) { app.reset() }
  if ui.is_pressed(:char('?'), help: "help") { app.open_help() }
  for char in "-0123456789".chars {
    if ui.is_pressed(:char(char)) { app.type_char(char) }
  }
}

fn designing_keys(edit app: App) {
  for mark in Mark.all {
    if ui.is_pressed(:char(mark.symbol)) { app.place(mark) }
  }

  if ui.is_pressed(:enter, help: "lay it out") { app.lay_out() }
}

fn walking_keys(edit app: App, stage: Stage) {
  if ui.is_pressed(:char(' '), help: "next cell") { app.next_step() }
  if stage.next() is some(next) and ui.is_pressed(:right, help: "next step") {
    app.start_stage(next)
  }

  if stage.previous() is some(previous) and ui.is_pressed(:left, help: "step before") {
    app.start_stage(previous)
  }
}

fn typing_keys(edit app: App) {
  if ui.is_pressed(:enter, help: "propose it") { app.finish_change() }
  if ui.is_pressed(:backspace) { app.erase_char() }

  // These finish the number even at an end, where they'd choose no other station. They then go on
  // to the list.
  ui.intercept_keys(event => {
    if event is :key(:up | :down | :page_up | :page_down | :home | :end, :plain) {
      app.finish_change()
    }

    false
  })

  // A character that can't be in a number is kept too, or 12.5 would become 125. q still quits.
  ui.on_event(event => {
    :key(:char(char), :plain) = event else return false
    if char == 'q' { return false }
    app.type_char(char)
    true
  })
}

// The marks' keys are listed in groups, since they wouldn't fit one by one.
fn key_line(app: App) {
  ui.row(gap: 2, () => {
    if app.mode is :designing {
      key_group("1 2 3 4", "corners")
      key_group("[ ]", "stretch's ends")
    }

    ui.key_help()
  })
}

fn key_group(keys: Str, meaning: Str) {
  ui.styled_text([
    Run { text: "{keys} ", style: styles.plain },
    Run { text: meaning, style: styles.muted },
  ])
}

// Two rows are always kept, so that the worksheet only gives way for long names or a narrow screen.
fn commentary_lines(app: App) {
  ui.row(height: :at_most(max_commentary_rows), () => {
    ui.column(width: :fixed(0), height: :fixed(2), () => {})
    ui.text(commentary(app), width: :fill)
  })
}

pub fn commentary(app: App) -> Text {
  next = app.pending().map(change => "Next: {change.describe(app.plan)}")
  match app.mode {
    :browsing | :reading_help => app.message
    :typing(typed) => "Station {app.plan.stations[app.selected].name}: {typed}_  {next else ""}"
    :designing => app.marks.describe(app.plan)
    :walking(stage) => Step { stage, at: app.selected }.explain(Sheet(app.plan))
    :searching(_) => "Looking for an accepted plan that's close to your proposal…"
    :suggesting(goal) => {
      left = suggestion.changes_left(app.plan.proposed, goal.proposed)
      "{left.with_noun("suggestion", "suggestions")} to go. {next else ""}"
    }
    :carrying(from) => {
      if next is some(description) { return description }
      "Carrying 1 mm from station {app.plan.stations[from].name}. Use ↑ and ↓ to choose where it goes."
    }
  }
}

fn title_line(plan: Plan) {
  ui.row(gap: 2, () => {
    ui.label("Smoothing a railway curve", style: styles.heading, width: :fill)
    ui.label(outcome(plan), style: if plan.is_accepted() { styles.good } else { styles.bad })
  })
}

// This is one line of text, and not a row of labels, so that the sums are the last to be cut short.
fn check_line(plan: Plan) {
  runs = checks(plan.verdict()).map(check => Run {
    text: "{check.text}  ",
    style: if check.is_met { styles.good } else { styles.bad },
  })

  ui.styled_text(runs, wraps: false)
}

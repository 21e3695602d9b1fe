// What the screen shows, and what each key does.
import extra/term_ui as ui
import ./app { App }
import ./plan { Plan }
import ./sheet { Sheet, checks, outcome }
import ./sheet_view
import ./styles

// This runs several times for each key, so the plan may only change inside a key's handler.
pub fn show(edit app: App) {
  title_line(app.plan)
  app.select(sheet_view.show(app, Sheet(app.plan)))
  check_line(app.plan)
  if ui.is_pressed(:char('q'), help: "quit") { ui.quit() }
  ui.key_help()
}

fn title_line(plan: Plan) {
  ui.row(gap: 2, () => {
    ui.label("Smoothing a railway curve", style: styles.heading, width: :fill)
    ui.label(outcome(plan), style: if plan.is_accepted() { styles.good } else { styles.bad })
  })
}

fn check_line(plan: Plan) {
  ui.row(
    gap: 3,
    () => for check in checks(plan.verdict()) {
      ui.label(check.text, style: if check.is_met { styles.good } else { styles.bad })
    },
  )
}

// Draws the worksheet, with a line for each station.
import unicode
import extra/term_ui as ui
import extra/tui { Style }
import ./app { App }
import ./charts
import ./names { without_middle, without_shared_words }
import ./sheet { Column, Sheet }
import ./styles
import ./walkthrough { Role, Step }

// A longer name is cut short if it would push the numbers or the bars off the screen.
const short_name_width = 12
const min_bar_width = 6

// A column grows to fit its numbers, and the bars are scaled to the largest shift.
data Widths {
  marks: Size,
  name: Size,
  numbers: List<Size>,
  limit: Size,
  effect: Size,
  largest_shift: Int,
}

// Returns the station that's selected now.
pub fn show(app: App, sheet: Sheet, columns: Size) -> Size {
  preview = app.preview()
  effect = preview else app.last_effect
  marks_width = if app.mode is :designing { app.marks.most_shared() } else { 0 }
  var names: List<Text> = app.plan.stations.map(station => "{station.name}")
  var widths = measure(sheet, names, effect, marks_width, columns)
  if name_width(names) > widths.name {
    names = without_shared_words(names)
    widths.name = min(widths.name, name_width(names))
  }

  header(widths, if preview is none { "Moved" } else { "Next" })
  selected = ui.list(
    "stations",
    app.plan.size(),
    app.selected,
    at => station_line(
      sheet,
      widths,
      at,
      names[at],
      app.marks.symbols_at(at),
      effect[at],
      app.step(),
    ),
  )
  totals(sheet, widths)
  selected
}

fn has_total(column: Column) -> Bool { column is :measured | :proposed | :difference }

fn measure(sheet: Sheet, names: [Text], effect: [Int], marks: Size, columns: Size) -> Widths {
  var limit = "Limit".size
  for station in sheet.plan.stations { limit = max(limit, station.limit.text().size) }

  numbers = Column.all.map(column => {
    var values = sheet.column(column)
    if has_total(column) { values.push(values.sum()) }
    number_width(column.title, values)
  })

  // An effect always has a sign, so it's as wide as a negative number.
  effect_width = number_width("Moved", effect.map(moved => -moved.abs()))
  largest_shift = sheet.column(:shift).map(shift => shift.abs()).max() else 0

  // Each of these has a gap before it, and the limit has its flag too.
  beside_name = (numbers + [effect_width, limit + 2, min_bar_width]).sum(width => width + 1)
  margin = if marks > 0 { marks + 1 } else { 0 }
  name = min(name_width(names), max(columns - margin - beside_name, short_name_width))
  Widths { marks, name, numbers, limit, effect: effect_width, largest_shift }
}

fn name_width(names: [Text]) -> Size {
  max("Station".size, names.map(name => unicode.display_width(name)).max() else 0)
}

fn number_width(title: Str, values: [Int]) -> Size {
  max(title.size, max("{values.min() else 0}".size, "{values.max() else 0}".size))
}

fn cell(text: Str, width: Size, style: Style = styles.plain) {
  ui.label(text, style: style, align: :right, width: :fixed(width))
}

// The margin for the marks is only there while she's designing.
fn marks_cell(symbols: Str, widths: Widths) {
  if widths.marks > 0 { cell(symbols, widths.marks, styles.accent) }
}

fn header(widths: Widths, effect_title: Str) {
  ui.row(gap: 1, () => {
    marks_cell("", widths)
    cell("Station", widths.name, styles.heading)
    for column in Column.all {
      cell(column.title, widths.numbers[Int(column)], styles.heading)
    }

    cell(effect_title, widths.effect, styles.heading)
    ui.label("  Limit", style: styles.heading, width: :fixed(widths.limit + 2))
    ui.label("← out   in → ", style: styles.heading, align: :center, width: :fill)
  })
}

fn station_line(
  sheet: Sheet,
  widths: Widths,
  at: Size,
  name: Str,
  marks: Str,
  moved: Int,
  step: Step?,
) {
  station = sheet.plan.stations[at]
  has_shift = role(step, :shift, at) is not :blank
  breaks_limit = has_shift and sheet.fit(at) is not :within
  ui.row(gap: 1, () => {
    marks_cell(marks, widths)
    cell(without_middle(name, widths.name), widths.name)
    for column in Column.all {
      (number, width) = ("{sheet.cell(column, at)}", widths.numbers[Int(column)])
      match role(step, column, at) {
        :blank => cell("·", width, styles.muted)
        :answer => cell(number, width, styles.accent)
        :operand => cell(number, width, styles.operand)
        :written if column is :shift and breaks_limit => cell(number, width, styles.bad)
        :written => cell(number, width)
      }
    }

    if has_shift and moved != 0 {
      cell(if moved > 0 { "+{moved}" } else { "{moved}" }, widths.effect, styles.accent)
    } else {
      cell("", widths.effect)
    }

    (flag, style) = if breaks_limit { ("✗", styles.bad) } else { (" ", styles.plain) }
    ui.label("{flag} {station.limit.text()}", style: style, width: :fixed(widths.limit + 2))
    if has_shift {
      ui.canvas(height: :fixed(1), (edit frame) => {
        color = if breaks_limit { styles.bad } else { styles.good }
        charts.draw_shift(edit frame, sheet.cell(:shift, at), widths.largest_shift, color)
      })
    }
  })
}

// Outside the walkthrough, every cell is filled in.
fn role(step: Step?, column: Column, at: Size) -> Role { step?.role(column, at) else :written }

fn totals(sheet: Sheet, widths: Widths) {
  ui.row(gap: 1, () => {
    marks_cell("", widths)
    cell("Total", widths.name, styles.heading)
    for column in Column.all.filter(has_total) {
      cell("{sheet.column(column).sum()}", widths.numbers[Int(column)], styles.heading)
    }
  })
}

// Draws the worksheet, with a line for each station.
import unicode
import extra/term_ui as ui
import extra/tui { Style }
import ./app { App }
import ./sheet { Column, Sheet }
import ./styles
import ./survey_file { limit_text }

// A longer name is cut short, so that it can't push the numbers off the screen.
const max_name_width = 12

// A column grows to fit its numbers.
data Widths { name: Size, numbers: List<Size>, limit: Size }

// Returns the station that's selected now.
pub fn show(app: App, sheet: Sheet) -> Size {
  widths = measure(sheet)
  header(widths)
  selected =
    ui.list("stations", app.plan.size(), app.selected, at => station_line(sheet, widths, at))
  totals(sheet, widths)
  selected
}

fn has_total(column: Column) -> Bool { column is :measured | :proposed | :difference }

fn measure(sheet: Sheet) -> Widths {
  var name = "Station".size, limit = "Limit".size
  for station in sheet.plan.stations {
    name = max(name, unicode.display_width(station.name))
    limit = max(limit, limit_text(station.limit).size)
  }

  numbers = Column.all.map(column => {
    var values = sheet.column(column)
    if has_total(column) { values.push(values.sum()) }
    number_width(column.title, values)
  })

  Widths { name: min(name, max_name_width), numbers, limit }
}

fn number_width(title: Str, values: [Int]) -> Size {
  max(title.size, max("{values.min() else 0}".size, "{values.max() else 0}".size))
}

fn cell(text: Str, width: Size, style: Style = styles.plain) {
  ui.label(text, style: style, align: :right, width: :fixed(width))
}

fn header(widths: Widths) {
  ui.row(gap: 1, () => {
    cell("Station", widths.name, styles.heading)
    for column in Column.all {
      cell(column.title, widths.numbers[Int(column)], styles.heading)
    }

    ui.label("  Limit", style: styles.heading, width: :fixed(widths.limit + 2))
  })
}

fn station_line(sheet: Sheet, widths: Widths, at: Size) {
  station = sheet.plan.stations[at]
  is_over = sheet.is_over_limit(at)
  ui.row(gap: 1, () => {
    cell(station.name, widths.name)
    for column in Column.all {
      style = if column is :shift and is_over { styles.bad } else { styles.plain }
      cell("{sheet.cell(column, at)}", widths.numbers[Int(column)], style)
    }

    (flag, style) = if is_over { ("✗", styles.bad) } else { (" ", styles.muted) }
    ui.label("{flag} {limit_text(station.limit)}", style: style, width: :fixed(widths.limit + 2))
  })
}

fn totals(sheet: Sheet, widths: Widths) {
  ui.row(gap: 1, () => {
    cell("Total", widths.name, styles.heading)
    for column in Column.all.filter(has_total) {
      cell("{sheet.column(column).sum()}", widths.numbers[Int(column)], styles.heading)
    }
  })
}

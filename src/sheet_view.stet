// Draws the worksheet, with a line for each station.
import extra/term_ui as ui
import extra/tui { Style }
import ./app { App }
import ./charts
import ./marks { Marks }
import ./names { NameColumn }
import ./sheet { Column, Sheet }
import ./styles
import ./walkthrough { Role, Step }

const min_bar_width = 6

// The columns other than the names and the bars. Each grows to fit what's in it.
data Widths { marks: Size, numbers: List<Size>, effect: Size, limit: Size }

// All that the worksheet's lines are drawn from.
data Grid {
  sheet: Sheet,
  names: NameColumn,
  widths: Widths,
  marks: Marks,
  effect: List<Int>,
  largest_shift: Int,  // The bars are scaled to this.
  step: Step?,
}

// Returns the station that's highlighted now.
pub fn show(app: App, columns: Size) -> Size {
  preview = app.preview()
  effect_title = if preview is none { "Moved" } else { "Next" }
  grid = Grid(app, preview else app.last_effect, columns)
  grid.header(effect_title)
  highlighted = ui.list("stations", app.plan.size(), app.selected, at => grid.station_line(at))
  grid.totals()
  highlighted
}

fn Grid.new(app: App, take effect: List<Int>, columns: Size) -> Grid {
  sheet = Sheet(app.plan)
  marks_width = if app.mode is :designing { app.marks.most_shared() } else { 0 }
  widths = measure(sheet, effect, marks_width)
  Grid {
    names: NameColumn(app.plan.stations.map(station => "{station.name}"), columns - widths.total()),
    largest_shift: sheet.column(:shift).map(shift => shift.abs()).max() else 0,
    marks: app.marks,
    step: app.step(),
    sheet,
    widths,
    effect,
  }
}

fn has_total(column: Column) -> Bool { column is :measured | :proposed | :difference }

fn measure(sheet: Sheet, effect: [Int], marks: Size) -> Widths {
  var limit = "Limit".size
  for station in sheet.plan.stations { limit = max(limit, station.limit.text().size) }

  numbers = Column.all.map(column => {
    var values = sheet.column(column)
    if has_total(column) { values.push(values.sum()) }
    number_width(column.title, values)
  })

  // An effect always has a sign, so it's as wide as a negative number.
  effect_width = number_width("Moved", effect.map(moved => -moved.abs()))

  // A limit has its flag and a space before it.
  Widths { marks, numbers, effect: effect_width, limit: limit + 2 }
}

// The room that these and the shortest bars take, with a gap for each.
fn Widths.total(self) -> Int {
  margin = if @marks > 0 { @marks + 1 } else { 0 }
  margin + (@numbers + [@effect, @limit, min_bar_width]).sum(width => width + 1)
}

fn number_width(title: Str, values: [Int]) -> Size {
  max(title.size, max("{values.min() else 0}".size, "{values.max() else 0}".size))
}

fn cell(text: Str, width: Size, style: Style = styles.plain) {
  ui.label(text, style: style, align: :right, width: :fixed(width))
}

// The margin for the marks is only there while she's designing.
fn Grid.marks_cell(self, symbols: Str) {
  if @widths.marks > 0 { cell(symbols, @widths.marks, styles.accent) }
}

fn Grid.header(self, effect_title: Str) {
  ui.row(gap: 1, () => {
    @marks_cell("")
    cell(names.title, @names.width, styles.heading)
    for column in Column.all {
      cell(column.title, @widths.numbers[Int(column)], styles.heading)
    }

    cell(effect_title, @widths.effect, styles.heading)
    ui.label("  Limit", style: styles.heading, width: :fixed(@widths.limit))
    ui.label("← out   in → ", style: styles.heading, align: :center, width: :fill)
  })
}

fn Grid.station_line(self, at: Size) {
  (station, moved) = (@sheet.plan.stations[at], @effect[at])
  has_shift = @role(:shift, at) is not :blank
  breaks_limit = has_shift and @sheet.fit(at) is not :within
  ui.row(gap: 1, () => {
    @marks_cell(@marks.symbols_at(at))
    cell(@names.name(at), @names.width)
    for column in Column.all {
      (number, width) = ("{@sheet.cell(column, at)}", @widths.numbers[Int(column)])
      match @role(column, at) {
        :blank => cell("·", width, styles.muted)
        :answer => cell(number, width, styles.accent)
        :operand => cell(number, width, styles.operand)
        :written if column is :shift and breaks_limit => cell(number, width, styles.bad)
        :written => cell(number, width)
      }
    }

    if has_shift and moved != 0 {
      cell(if moved > 0 { "+{moved}" } else { "{moved}" }, @widths.effect, styles.accent)
    } else {
      cell("", @widths.effect)
    }

    (flag, style) = if breaks_limit { ("✗", styles.bad) } else { (" ", styles.plain) }
    ui.label("{flag} {station.limit.text()}", style: style, width: :fixed(@widths.limit))
    if has_shift {
      ui.canvas(height: :fixed(1), (edit frame) => {
        color = if breaks_limit { styles.bad } else { styles.good }
        charts.draw_shift(edit frame, @sheet.cell(:shift, at), @largest_shift, color)
      })
    }
  })
}

// Outside the walkthrough, every cell is filled in.
fn Grid.role(self, column: Column, at: Size) -> Role { @step?.role(column, at) else :written }

fn Grid.totals(self) {
  ui.row(gap: 1, () => {
    @marks_cell("")
    cell("Total", @names.width, styles.heading)
    for column in Column.all.filter(has_total) {
      cell("{@sheet.column(column).sum()}", @widths.numbers[Int(column)], styles.heading)
    }
  })
}

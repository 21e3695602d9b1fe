// Pictures of the numbers: the versine diagrams, and a bar for each shift.
import extra/term_ui as ui
import extra/tui { Frame, Style }
import ./plan { Plan }
import ./smoothing { roughness }
import ./styles
import ./survey { Versine }

const eighths: List<Text> = [" ", "▁", "▂", "▃", "▄", "▅", "▆", "▇", "█"]

// The versines at the bottom and the top of a diagram.
data Scale { low: Int, high: Int } where low < high

// Draws the measured and the proposed versines side by side, to the same scale.
pub fn versine_diagrams(plan: Plan, selected: Size, height: Size) {
  measured = plan.measured()
  var scale = Scale { low: 0, high: 1 }
  for versine in measured + plan.proposed {
    scale = Scale { low: min(scale.low, versine), high: max(scale.high, versine) }
  }

  ui.row(height: :fixed(height), gap: 2, () => {
    diagram("Measured", measured, roughness(measured, measured), scale, selected)
    diagram("Proposed", plan.proposed, roughness(plan.proposed, measured), scale, selected)
  })
}

fn diagram(title: Str, versines: [Versine], how_rough: Int, scale: Scale, selected: Size) {
  ui.column(width: :fill, () => {
    ui.label("{title} versines, roughness {how_rough}", style: styles.muted)
    ui.canvas((edit frame) => draw_versines(edit frame, versines, scale, selected))
  })
}

// If the curve is too long for the frame, this draws the part around the selected station.
fn draw_versines(edit frame: Frame, versines: [Versine], scale: Scale, selected: Size) {
  shown = min(versines.size, frame.columns)
  if shown == 0 { return }

  bar_width = frame.columns / shown
  first = (selected - shown / 2).clamp(0, versines.size - shown)
  for offset, versine in versines[first..first + shown] {
    height = ((versine - scale.low) * frame.rows * 8).ceil_div(scale.high - scale.low)
    style = if first + offset == selected { styles.accent } else { styles.plain }
    for row in 0..frame.rows {
      block = eighths[(height - 8 * row).clamp(0, 8)]
      frame.put(offset * bar_width, frame.rows - 1 - row, block.repeat(bar_width), style)
    }
  }
}

// Draws a bar from the old track, in the middle, to the right for an inward shift. Half a cell is
// 2 mm, unless the largest shift needs a smaller scale.
pub fn draw_shift(edit frame: Frame, shift: Int, largest: Int, style: Style) {
  reach = (frame.columns - 1) / 2
  if reach <= 0 { return }

  halves = shift.abs().mul_div(2 * reach, max(largest, 4 * reach), :ceiling)
    else panic("no shift is beyond the largest")

  bar = "━".repeat(halves / 2)
  frame.put(reach, 0, "│", styles.muted)
  if shift > 0 {
    frame.put(reach + 1, 0, bar + "╸".repeat(halves % 2), style)
  } else {
    frame.put(reach - halves.ceil_div(2), 0, "╺".repeat(halves % 2) + bar, style)
  }
}

import ./worksheet { max_shift }

fn versines_picture(size: (Int, Int), versines: [Versine], selected: Size) -> List<Text> {
  var frame = Frame.new(size)
  draw_versines(edit frame, versines, Scale { low: 0, high: 16 }, selected)
  frame.text().lines().map(line => "{line.trim_end()}")
}

fn shift_picture(shift: Int, largest: Int) -> Text {
  var frame = Frame.new((7, 1))
  draw_shift(edit frame, shift, largest, styles.plain)
  frame.text().trim_end()
}

test "versines are drawn as bars that share the width" {
  expect versines_picture((6, 2), [4, 16, 9], 0) == ["  ██▁▁", "▄▄████"]
}

test "a long curve's diagram follows the selected station" {
  expect versines_picture((3, 1), [2, 4, 6, 8, 10], 0) == ["▁▂▃"]
  expect versines_picture((3, 1), [2, 4, 6, 8, 10], 4) == ["▃▄▅"]
}

test "a shift is drawn on its own side of the old track, however small it is" {
  expect shift_picture(0, 0) == "   │"
  expect shift_picture(6, 6) == "   │━╸"
  expect shift_picture(-6, 6) == " ╺━│"
  expect shift_picture(-900, 900) == "━━━│"
  expect shift_picture(2, 900) == "   │╸"
}

test "the largest shift can be drawn on a very wide screen" {
  var frame = Frame.new((601, 1))
  draw_shift(edit frame, max_shift, max_shift, styles.plain)
  expect frame.text().trim() == "│" + "━".repeat(300)
}

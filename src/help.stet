// The page that explains the columns and lists every key.
import extra/term_ui as ui
import ./styles

const terms: List<(Text, Text)> = [
  ("Meas Prop", "The measured and proposed versines. All lengths are in mm."),
  ("Diff", "Proposed less measured."),
  ("Sum 1", "Adds up Diff: the new track's angle to the old."),
  ("Sum 2", "Adds up Sum 1 from the rows above: half the shift."),
  ("Shift", "How far the track moves. Plus is inward, and minus outward."),
  (
    "In, out",
    "Inward is toward the center where versines are positive, and away from it where they're negative.",
  ),
  ("Moved", "What your last change did to each shift. Next is a preview."),
  (
    "Roughness",
    "How uneven the steps between versines are, including the joins with the old track. Less is better.",
  ),
]

const keys: List<(Text, Text)> = [
  ("↑ ↓", "Choose a station."),
  ("0-9 -", "Type its proposed versine, and press Enter."),
  ("a", "Average every proposed versine with its neighbors."),
  ("w", "Walk through the sums, a cell at a time."),
  ("Space", "Pick up a millimeter, and put it down at another station."),
  (".", "Repeat the last move."),
  ("s", "Suggest moves that lead to an accepted plan."),
  ("u  r", "Undo, or reset to the measured versines."),
  ("q", "Quit, and print the worksheet."),
]

pub fn show() {
  definitions(terms)
  ui.separator()
  definitions(keys)
}

fn definitions(entries: [(Text, Text)]) {
  for (name, meaning) in entries {
    ui.row(() => {
      ui.label(name, style: styles.accent, width: :fixed(11))
      ui.text(meaning, width: :fill)
    })
  }
}

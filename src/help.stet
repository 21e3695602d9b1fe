// The page that explains the columns and lists every key.
import extra/term_ui as ui
import ./styles

const terms: List<(Text, Text)> = [
  ("Meas Prop", "The measured and proposed versines. All lengths are in mm."),
  ("Diff", "Proposed less measured."),
  ("Sum 1", "Adds up Diff: the new track's angle to the old."),
  ("Sum 2", "Adds up Sum 1 from the rows above: half the shift."),
  ("Shift", "How far the track moves. Plus is inward, and minus outward."),
  (
    "In, out",
    "Inward is toward the center where versines are positive, and away from it where they're negative.",
  ),
  ("Moved", "What your last change did to each shift. Next is a preview."),
  (
    "Roughness",
    "How uneven the steps between versines are, including the joins with the old track. Less is better.",
  ),
]

const keys: List<(Text, Text)> = [
  ("↑ ↓", "Choose a station."),
  ("0-9 -", "Type its proposed versine, and press Enter."),
  ("a", "Average every proposed versine with its neighbors."),
  ("d", "Design a curve: two transitions with a circle between them."),
  ("w", "Walk through the sums, a cell at a time."),
  ("Space", "Pick up a millimeter, and put it down at another station."),
  (".", "Repeat the last move."),
  ("s", "Suggest moves that lead to an accepted plan."),
  ("u  r", "Undo, or reset to the measured versines."),
  ("q", "Quit, and print the worksheet. After a change, it asks first."),
]

const design_keys: List<(Text, Text)> = [
  (
    "1 2 3 4",
    "Put that corner at the chosen station. The transitions run from 1 to 2 and from 3 to 4, and the circle's versine is worked out from the total.",
  ),
  (
    "[ ]",
    "Put an end of the stretch to lay out there. The straights get the versines that are proposed at the ends.",
  ),
  ("Enter", "Lay out the design that Next previews."),
  ("Escape", "Leave the proposal as it is. The marks are remembered."),
]

pub fn show() {
  ui.scroll("page", () => {
    definitions(terms)
    ui.separator()
    definitions(keys)
    ui.separator()
    ui.label("While designing", style: styles.heading)
    definitions(design_keys)
  })
}

fn definitions(entries: [(Text, Text)]) {
  for (name, meaning) in entries {
    ui.row(() => {
      ui.label(name, style: styles.accent, width: :fixed(11))
      ui.text(meaning, width: :fill)
    })
  }
}

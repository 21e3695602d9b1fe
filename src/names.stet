// Fits the stations' names into their column of the worksheet.
import unicode

pub const title = "Station"

// Names keep this much room, even if that pushes the numbers or the bars off the screen.
const min_room = 12

pub type NameColumn { names: List<Text>, pub readonly width: Size }

// `spare` is the width that the other columns leave, which may be negative. If the names don't all
// fit, their shared words are left out, and one that's still too long loses its middle.
pub fn NameColumn.new(take names: List<Text>, spare: Int) -> NameColumn {
  (room, width) = (max(spare, min_room), width_of(names))
  if width <= room { return NameColumn { names, width } }

  shorter = without_shared_words(names)
  NameColumn { width: min(width_of(shorter), room), names: shorter }
}

// A middle is only cut here, since few of a long survey's stations are on the screen.
pub fn NameColumn.name(self, at: Size) -> Text { without_middle(@names[at], @width) }

fn width_of(names: [Text]) -> Size {
  max(title.size, names.map(name => unicode.display_width(name)).max() else 0)
}

// Leaves out the words that all the names share at the start, and then at the end. Each name keeps
// at least one word.
fn without_shared_words(names: [Text]) -> List<Text> {
  split = names.map(name => name.words().list())
  spare = (split.map(words => words.size).min() else 0) - 1
  var leading = 0, trailing = 0
  while leading < spare and split.all(words => words[leading] == split[0][leading]) { leading += 1 }
  while leading + trailing < spare
      and split.all(words => from_end(words, trailing) == from_end(split[0], trailing)) {
    trailing += 1
  }

  split.map(words => words[leading..words.size - trailing].join(" "))
}

fn from_end(words: [Str], skipped: Int) -> Str { words[words.size - 1 - skipped] }

// This keeps both ends, since the distance that tells stations apart may come first or last.
fn without_middle(name: Str, width: Size) -> Text {
  if unicode.display_width(name) <= width { return name }
  unicode.truncate(name, width / 2, "") + unicode.truncate_start(name, width - width / 2)
}

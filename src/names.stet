// Shortens stations' names, for a column that has no room for them.
import unicode

// Leaves out the words that all the names share at the start, and then at the end. Each name keeps
// at least one word.
pub fn without_shared_words(names: [Text]) -> List<Text> {
  split = names.map(name => name.words().list())
  spare = (split.map(words => words.size).min() else 0) - 1
  var leading = 0, trailing = 0
  while leading < spare and split.all(words => words[leading] == split[0][leading]) { leading += 1 }
  while leading + trailing < spare
      and split.all(words => from_end(words, trailing) == from_end(split[0], trailing)) {
    trailing += 1
  }

  split.map(words => words[leading..words.size - trailing].join(" "))
}

fn from_end(words: [Str], skipped: Int) -> Str { words[words.size - 1 - skipped] }

// This keeps both ends, since the distance that tells stations apart may come first or last.
pub fn without_middle(name: Str, width: Size) -> Text {
  if unicode.display_width(name) <= width { return name }
  unicode.truncate(name, width / 2, "") + unicode.truncate_start(name, width - width / 2)
}

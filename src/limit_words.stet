// How a limit is written, in a survey and on the screen.
part of limit

// Reads a limit as a survey writes it, in lower case.
pub fn parse_limit(text: Str) -> Limit? { limit_from(text.words().list()) }

fn parse_distance(text: Str) -> Distance? { Distance.of(try text.to_int()) }

fn parse_range(first: Str, second: Str) -> Range? {
  least = try RangeEnd.of(try first.to_int())
  most = try RangeEnd.of(try second.to_int())
  if least <= most { Range { least, most } } else { none }
}

// Whether the words are `in N`, `out N` or one of each, and give just these two distances.
spec fn names_sides(words: [Str], inward: Distance?, outward: Distance?) -> Bool {
  words.size == 2 * [inward, outward].count(side => side is not none)
    and names_side(words, "in", inward)
    and names_side(words, "out", outward)
}

spec fn names_side(words: [Str], side: Str, distance: Distance?) -> Bool {
  most = distance else return true
  any at in 1..words.size {
    at % 2 == 1 and words[at - 1] == side and words[at].to_int() == most
  }
}

fn limit_from(words: [Str]) -> Limit? {
  // No word is ignored or guessed at, so only a blank means that there's no limit.
  claim (result == unlimited) == words.is_empty()
  claim (result is some(:bridge)) == (words is ["bridge"])
  claim every inward: Distance?, outward: Distance? {
    (result == Limit.room(inward, outward)) == match words {
      [either] => inward is some(most) and outward == most and either.to_int() == most
      else => names_sides(words, inward, outward)
    }
  }

  claim every side: Side, range: Range {
    (result == Limit.range(side, range))
      == (words is [word, least, "to", most]
        and word == side.word
        and least.to_int() == range.least
        and most.to_int() == range.most)
  }

  match words {
    [] => unlimited
    ["bridge"] => :bridge
    [either] => :room(try parse_distance(either), try parse_distance(either))
    ["in", inward] => :room(try parse_distance(inward), none)
    ["out", outward] => :room(none, try parse_distance(outward))
    ["in", inward, "out", outward] | ["out", outward, "in", inward] => {
      :room(try parse_distance(inward), try parse_distance(outward))
    }
    ["in", least, "to", most] => :range(:inward, try parse_range(least, most))
    ["out", least, "to", most] => :range(:outward, try parse_range(least, most))
    else => none
  }
}

// Writes a limit as a survey would.
pub fn Limit.text(self) -> Text {
  match self {
    :bridge => "bridge"
    :room(none, none) => ""
    :room(some(inward), none) => "in {inward}"
    :room(none, some(outward)) => "out {outward}"
    :room(some(inward), some(outward)) if inward == outward => "{inward}"
    :room(some(inward), some(outward)) => "in {inward} out {outward}"
    :range(side, range) => "{side.word} {range.least} to {range.most}"
  }
}

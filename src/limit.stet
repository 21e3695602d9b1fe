// What a limit means: which shifts it allows, and how it's written.
//
// A positive shift is inward, toward the center of a curve whose versines are positive.
part limit_words

// A range's ends are at most this far from the old track.
pub const max_range = 999

pub type Distance = Int where it >= 0

// A side's word is the one that a survey uses.
pub table Side | word: Str {
  inward       | "in"
  outward      | "out"
}

pub type RangeEnd = Int where 0 <= it <= max_range
pub data Range { least: RangeEnd, most: RangeEnd } where least <= most

// How far a station may shift, or has to.
pub type Limit =
  | bridge
  | room(inward: Distance?, outward: Distance?)  // A side that has no distance is unlimited.
  | range(Side, Range)

pub const unlimited: Limit = :room(none, none)

// This is `allows` for proofs, whose numbers can be of any size.
pub spec fn Limit.covers(self, shift: Int) -> Bool {
  if self is :range(side, range) {
    return range.least <= (if side is :inward { shift } else { -shift }) <= range.most
  }

  :room(inward, outward) = self else return shift == 0
  not ((inward is some(most) and shift > most) or (outward is some(far) and -shift > far))
}

pub fn Limit.allows(self, shift: Int) -> Bool {
  // The track can stay where it is unless a range says otherwise, and on a bridge it has to.
  claim if shift == 0 { result == not (self is :range(_, range) and range.least > 0) }
  claim if self is :bridge { result == (shift == 0) }
  claim result == @covers(shift)

  match self {
    :bridge => shift == 0
    :room(some(inward), _) if shift > inward => false
    :room(_, some(outward)) if shift < -outward => false
    :room(_, _) => true
    :range(:inward, range) => range.least <= shift <= range.most
    :range(:outward, range) => -range.most <= shift <= -range.least
  }
}

// Whether a shift doesn't reach its range, or is to the wrong side.
pub fn Limit.is_short(self, shift: Int) -> Bool {
  // A shift that breaks a range is short unless it's beyond the far end. No other is.
  claim result
    == (self is :range(side, range)
      and not @covers(shift)
      and (if side is :inward { shift } else { -shift }) <= range.most)

  :range(side, range) = self else return false
  if side is :inward { shift < range.least } else { shift > -range.least }
}

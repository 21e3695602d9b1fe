// What a limit means: which shifts it allows, and how it's written.
//
// A positive shift is inward, toward the center of a curve whose versines are positive.
part limit_words

// A range's ends are at most this far from the old track.
pub const max_range = 999

pub type Distance = Int where it >= 0

// A side's word is the one that a survey uses.
pub table Side | word: Str {
  inward       | "in"
  outward      | "out"
}

pub type RangeEnd = Int where 0 <= it <= max_range
pub data Range { least: RangeEnd, most: RangeEnd } where least <= most

// How far a station may shift, or has to.
pub type Limit =
  | bridge
  | room(inward: Distance?, outward: Distance?)  // A side that has no distance is unlimited.
  | range(Side, Range)

pub const unlimited: Limit = :room(none, none)

// What a limit allows, for claims. It's kept apart from `bounds`, so that one slip can't change
// both.
pub spec fn Limit.covers(self, shift: Int) -> Bool {
  if self is :range(side, range) {
    return range.least <= (if side is :inward { shift } else { -shift }) <= range.most
  }

  :room(inward, outward) = self else return shift == 0
  not ((inward is some(most) and shift > most) or (outward is some(far) and -shift > far))
}

// The shifts from `lowest` to `highest`, including both.
pub data Bounds { lowest: Int, highest: Int }

pub fn Bounds.has(self, shift: Int) -> Bool { @lowest <= shift <= @highest }

// A side that's unlimited is bounded only by the size of an Int.
pub fn Limit.bounds(self) -> Bounds {
  match self {
    :bridge => Bounds { lowest: 0, highest: 0 }
    :room(inward, outward) => Bounds {
      lowest: outward.map(most => -most) else Int.min_value(),
      highest: inward else Int.max_value(),
    }
    :range(:inward, range) => Bounds { lowest: range.least, highest: range.most }
    :range(:outward, range) => Bounds { lowest: -range.most, highest: -range.least }
  }
}

pub fn Limit.allows(self, shift: Int) -> Bool {
  // The track can stay where it is unless a range says otherwise, and on a bridge it has to.
  claim if shift == 0 { result == not (self is :range(_, range) and range.least > 0) }
  claim if self is :bridge { result == (shift == 0) }
  claim result == @covers(shift)

  // The first test is only for speed, since a repair asks this of every station many times over.
  self is :room(none, none) or @bounds().has(shift)
}

// How a shift stands to its limit. It's short if it doesn't reach its range, or is to the wrong
// side.
pub type Fit = within | short | over

pub fn Limit.fit(self, shift: Int) -> Fit {
  claim (result is :within) == @covers(shift)

  // A shift that breaks a range is short unless it's beyond the far end. No other is.
  claim (result is :short)
    == (self is :range(side, range)
      and not @covers(shift)
      and (if side is :inward { shift } else { -shift }) <= range.most)

  if @allows(shift) { return :within }
  too_far: Side = if shift > @bounds().highest { :inward } else { :outward }
  if self is :range(side, _) and side != too_far { :short } else { :over }
}

// What was measured on the ground: the stations along a curve, and how far each may move.
//
// Every length is in whole millimeters. A positive shift is inward, toward the center of a curve
// whose versines are positive.

// This is far beyond any real curve. It makes sure that the running sums fit in an Int.
pub const max_versine = 9999

// That's 10 km at 5 m apart. It also bounds the memory that a search for suggestions needs.
pub const max_stations = 2000

// A range's ends are at most this far from the old track.
pub const max_range = 999

pub type Versine = Int where -max_versine <= it <= max_versine
pub type Distance = Int where it >= 0

// A side's word is the one that a survey uses.
pub table Side | word: Str {
  inward       | "in"
  outward      | "out"
}

pub type RangeEnd = Int where 0 <= it <= max_range
pub data Range { least: RangeEnd, most: RangeEnd } where least <= most

// How far a station may shift, or has to.
pub type Limit =
  | bridge
  | room(inward: Distance?, outward: Distance?)  // A side that has no distance is unlimited.
  | range(Side, Range)

pub const unlimited: Limit = :room(none, none)

// Names go into sentences, which have only a few rows of the screen.
pub type Name = Text where not it.has('\n')

pub data Station { name: Name, measured: Versine, limit: Limit = unlimited }

// This is `allows` for proofs, whose numbers can be of any size.
pub spec fn Limit.covers(self, shift: Int) -> Bool {
  if self is :range(side, range) {
    return range.least <= (if side is :inward { shift } else { -shift }) <= range.most
  }

  :room(inward, outward) = self else return shift == 0
  not ((inward is some(most) and shift > most) or (outward is some(far) and -shift > far))
}

pub fn Limit.allows(self, shift: Int) -> Bool {
  // The track can stay where it is unless a range says otherwise, and on a bridge it has to.
  claim if shift == 0 { result == not (self is :range(_, range) and range.least > 0) }
  claim if self is :bridge { result == (shift == 0) }
  claim result == @covers(shift)

  match self {
    :bridge => shift == 0
    :room(some(inward), _) if shift > inward => false
    :room(_, some(outward)) if shift < -outward => false
    :room(_, _) => true
    :range(:inward, range) => range.least <= shift <= range.most
    :range(:outward, range) => -range.most <= shift <= -range.least
  }
}

// Whether a shift doesn't reach its range, or is to the wrong side.
pub fn Limit.is_short(self, shift: Int) -> Bool {
  // A shift that breaks a range is short unless it's beyond the far end. No other is.
  claim result
    == (self is :range(side, range)
      and not @covers(shift)
      and (if side is :inward { shift } else { -shift }) <= range.most)

  :range(side, range) = self else return false
  if side is :inward { shift < range.least } else { shift > -range.least }
}

test "a shift may reach its limit, but not pass it" {
  platform: Limit = :room(10, 40)
  expect platform.allows(10) and not platform.allows(11)
  expect platform.allows(-40) and not platform.allows(-41)
  expect unlimited.allows(each(Int.min_value(), Int.max_value()))
}

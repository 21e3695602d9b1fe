// Finds a line for the track that passes through a row of gates, with every versine in range.
//
// A line gives each gate an *offset*, which is its second sum: half its shift. Taking the offset
// nearest 0 at each gate nearly always does, but next to the largest versines it would bend the
// track too sharply. So one pass narrows each gate to the offsets that can be reached from the
// gates before it, and a second goes back and picks among those.
//
// The two sides mirror each other. Where a function takes a side, its offsets count toward that
// side.
import ./limit { Side }
import ./survey { Versine, max_stations, max_versine }
import ./worksheet { max_shift }

part corridor_proof

pub type Offset = Int where -max_shift <= it <= max_shift

// A gate is shut if `low` is above `high`.
pub data Gate { measured: Versine, low: Offset, high: Offset }

// The old track has a gate beyond each end of a survey.
const max_gates = max_stations + 2

fn Gate.least(self, side: Side) -> Offset {
  if side is :inward { @low } else { -@high }
}

fn Gate.most(self, side: Side) -> Offset {
  if side is :inward { @high } else { -@low }
}

// How far the versine can change, to bend the track toward a side.
fn Gate.bend(self, side: Side) -> Int {
  if side is :inward { max_versine - @measured } else { max_versine + @measured }
}

pub spec fn Gate.admits(self, offset: Int) -> Bool { @low <= offset <= @high }

// Whether a line is within each of the gates, and leaves its versine in range.
pub spec fn passes(line: [Offset], gates: [Gate]) -> Bool {
  gates.size <= line.size
    and every at, gate in gates { gate.admits(line[at]) and bends_in_range(line, gate, at) }
}

spec fn bends_in_range(line: [Offset], gate: Gate, at: Int) -> Bool {
  if not (0 < at < line.size - 1) { return true }
  -max_versine <= gate.measured + line[at - 1] - 2 * line[at] + line[at + 1] <= max_versine
}

// From the last gate back, each offset is as near 0 as it can be.
pub fn line_through(gates: [Gate]) -> List<Offset>? {
  require 2 <= gates.size <= max_gates
  claim if result is some(line) { line.size == gates.size and passes(line, gates) }
  claim if result is none {
    every line: List<Offset> { not passes(line, gates) }
  }

  claim never panics

  pick_line(try narrowed(gates))
}

fn narrowed(gates: [Gate]) -> List<Gate>? {
  proved require gates.size <= max_gates
  claim if result is some(reached) {
    reached.size == gates.size and are_narrowed(reached) and are_within(reached, gates)
  }

  claim if result is none {
    every line: List<Offset> { not passes(line, gates) }
  }

  claim never panics

  var reached = List<Gate>()
  for gate in gates {
    invariant every line: List<Offset> {
      if passes(line, gates) { passes(line, reached) }
    }

    reached.push(try gate.narrowed_after(reached))
  }

  reached
}

// Returns none if no line through the earlier gates can reach this one.
fn Gate.narrowed_after(self, earlier: [Gate]) -> Gate? {
  proved require earlier.size <= max_gates and are_narrowed(earlier)
  claim if result is some(gate) { are_narrowed(earlier + [gate]) and gate.is_within(self) }
  claim every line: List<Offset> {
    if passes(line, earlier) and earlier.size < line.size and @admits(line[earlier.size]) {
      result is some(gate) and gate.admits(line[earlier.size])
    }
  } by {
    if earlier.size >= 2 { a_line_that_passes_is_in_reach(line, earlier) }
  }

  claim never panics

  var low = Int(@low), high = Int(@high)
  if earlier.size >= 2 {
    low = max(low, -most_after(earlier, :outward))
    high = min(high, most_after(earlier, :inward))
  }

  if low > high { return none }
  Gate { ..self, low: Offset(low), high: Offset(high) }
}

fn pick_line(gates: [Gate]) -> List<Offset> {
  proved require 2 <= gates.size <= max_gates and are_narrowed(gates)
  claim result.size == gates.size and passes(result, gates)
  claim never panics

  last = gates.size - 1
  var line = List.filled(gates.size, Offset(0.clamp(gates[last].low, gates[last].high)))
  for at in reverse 0..last {
    // What's been picked so far can always be carried on back to the first gate.
    invariant if at < last { clears_both(gates[..at + 1], line[at], line[at + 1]) }
    invariant every i in at + 1..gates.size { bends_in_range(line, gates[i], i) }

    line[at] = offset_before(gates[..at + 2], line[at + 1], line.get(at + 2))
  }

  line
}

// The offset to take at the last gate but one, for a line that goes on to `next` and then `beyond`.
fn offset_before(gates: [Gate], next: Offset, beyond: Offset?) -> Offset {
  proved require 2 <= gates.size <= max_gates and are_narrowed(gates)
  spec end = gates.size - 1
  proved require gates[end].admits(next)
  proved require if beyond is some(after) { clears_both(gates, next, after) }
  claim clears_both(gates[..end], result, next)
  claim if beyond is some(after) {
    -max_versine <= gates[end].measured + result - 2 * next + after <= max_versine
  }

  claim never panics

  (earlier, gate) = (gates[..gates.size - 1], gates[gates.size - 1])
  var low = least_before(earlier, :inward, next), high = -least_before(earlier, :outward, -next)
  proof the_sides_leave_no_gap(gates, low, next)
  if beyond is some(after) {
    low = max(low, 2 * next - after - gate.bend(:outward))
    high = min(high, 2 * next - after + gate.bend(:inward))
  }

  Offset(0.clamp(low, high))
}

// The largest offset that a line through these narrowed gates can have at the next one.
fn most_after(gates: [Gate], side: Side) -> Int {
  proved require 2 <= gates.size <= max_gates and are_narrowed(gates)
  claim every next: Offset { can_reach(gates, side, next) == (next <= result) }
  claim never panics

  last = gates[gates.size - 1]
  before = least_before(gates[..gates.size - 1], side, last.most(side))
  2 * last.most(side) - before + last.bend(side)
}

// The least offset at the last of these gates, for a line that goes on to `next`. With any less, it
// would fall short of some gate on the way back, even if it bent all that it could.
fn least_before(gates: [Gate], side: Side, next: Offset) -> Int {
  proved require 1 <= gates.size <= max_gates
  claim every here: Int { clears(gates, side, here, next) == (here >= result) }
  claim -max_shift <= result <= 3 * max_shift
  claim never panics

  // These are the two running sums of the bends so far.
  var least = Int(-max_shift), turned = 0, gained = 0
  for at, gate in reverse gates {
    invariant 0 <= gained <= (gates.size - at) * 2 * max_versine * max_gates
    invariant every here: Int {
      back = next + (gates.size - at) * (here - next) + gained
      clears(gates, side, here, next)
        == (here >= least and clears(gates[..at], side, back + here - next, back - turned))
    }

    least = max(least, next + (gate.least(side) - next - gained).ceil_div(gates.size - at))
    turned += gate.bend(side)
    gained += turned
  }

  least
}

// Finds a line for the track that passes through a row of gates, with every versine in range.
//
// A line gives each gate an *offset*, which is its second sum: half its shift. Taking the offset
// nearest 0 at each gate nearly always does, but next to the largest versines it would bend the
// track too sharply. So one pass narrows each gate to the offsets that can be reached from the
// gates before it, and a second goes back and picks among those.
//
// The two sides mirror each other. Where a function takes a side, its offsets count toward that
// side.
import ./survey { Side, Versine, max_stations, max_versine }
import ./worksheet { max_shift }

pub type Offset = Int where -max_shift <= it <= max_shift

// A gate is shut if `low` is above `high`.
pub data Gate { measured: Versine, low: Offset, high: Offset }

// The old track has a gate beyond each end of a survey.
const max_gates = max_stations + 2

fn Gate.least(self, side: Side) -> Offset {
  if side is :inward { @low } else { -@high }
}

fn Gate.most(self, side: Side) -> Offset {
  if side is :inward { @high } else { -@low }
}

// How far the versine can change, to bend the track toward a side.
fn Gate.bend(self, side: Side) -> Int {
  if side is :inward { max_versine - @measured } else { max_versine + @measured }
}

// Returns none if there's no such line. From the last gate back, each offset is as near 0 as it can
// be.
pub fn line_through(gates: [Gate]) -> List<Offset>? {
  require 2 <= gates.size <= max_gates

  pick_line(try narrowed(gates))
}

fn narrowed(gates: [Gate]) -> List<Gate>? {
  var reached = List<Gate>()
  for at, gate in gates {
    var low = Int(gate.low), high = Int(gate.high)
    if at >= 2 {
      low = max(low, -most_after(reached, :outward))
      high = min(high, most_after(reached, :inward))
    }

    if low > high { return none }
    reached.push(Gate { ..gate, low: Offset(low), high: Offset(high) })
  }

  reached
}

fn pick_line(gates: [Gate]) -> List<Offset> {
  var line = List.filled(gates.size, Offset(0))
  for at, gate in reverse gates {
    var low = Int(gate.low), high = Int(gate.high)
    if at + 1 < gates.size {
      low = least_before(gates[..at + 1], :inward, line[at + 1])
      high = -least_before(gates[..at + 1], :outward, -line[at + 1])
    }

    if at + 2 < gates.size {
      straight = 2 * line[at + 1] - line[at + 2]
      low = max(low, straight - gates[at + 1].bend(:outward))
      high = min(high, straight + gates[at + 1].bend(:inward))
    }

    line[at] = Offset(0.clamp(low, high))
  }

  line
}

// The largest offset that a line through these narrowed gates can have at the next one.
fn most_after(gates: [Gate], side: Side) -> Int {
  last = gates[gates.size - 1]
  before = least_before(gates[..gates.size - 1], side, last.most(side))
  2 * last.most(side) - before + last.bend(side)
}

// The least offset at the last of these gates, for a line that goes on to `next`. With any less, it
// would fall short of some gate on the way back, even if it bent all that it could.
fn least_before(gates: [Gate], side: Side, next: Offset) -> Int {
  var least = Int(-max_shift), turned = 0, gained = 0
  for at, gate in reverse gates {
    least = max(least, next + (gate.least(side) - next - gained).ceil_div(gates.size - at))
    turned += gate.bend(side)
    gained += turned
  }

  least
}

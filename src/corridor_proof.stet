// Why narrowing the gates loses no line, and why the way back through them never gets stuck.
part of corridor

// Whether a line that's `here` at the last gate, and `next` beyond it, falls short of none of the
// gates on the way back, if it bends toward the side all that it can.
spec fn clears(gates: [Gate], side: Side, here: Int, next: Int) -> Bool {
  gate = gates.last() else return true
  here >= gate.least(side)
    and clears(gates[..gates.size - 1], side, 2 * here - next + gate.bend(side), here)
}

spec fn clears_both(gates: [Gate], here: Int, next: Int) -> Bool {
  clears(gates, :inward, here, next) and clears(gates, :outward, -here, -next)
}

// Whether each gate is open, and each of its ends can be reached from that end of the one before.
spec fn are_narrowed(gates: [Gate]) -> Bool {
  gate = gates.last() else return true
  earlier = gates[..gates.size - 1]
  gate.low <= gate.high
    and are_narrowed(earlier)
    and if earlier.last() is some(before) {
      clears(earlier, :inward, before.high, gate.high)
        and clears(earlier, :outward, -before.low, -gate.low)
    } else {
      true
    }
}

spec fn Gate.is_within(self, wider: Gate) -> Bool {
  @measured == wider.measured and wider.low <= @low and @high <= wider.high
}

spec fn are_within(gates: [Gate], wider: [Gate]) -> Bool {
  gates.size <= wider.size and every at, gate in gates { gate.is_within(wider[at]) }
}

proof fn farther_over_clears_too(
  gates: [Gate],
  side: Side,
  here: Int,
  next: Int,
  farther: Int,
  farther_next: Int,
) {
  claim if clears(gates, side, here, next)
      and farther >= here
      and farther - farther_next >= here - next {
    clears(gates, side, farther, farther_next)
  }

  if gates.last() is some(gate) {
    (earlier, bend) = (gates[..gates.size - 1], gate.bend(side))
    farther_over_clears_too(
      earlier,
      side,
      2 * here - next + bend,
      here,
      2 * farther - farther_next + bend,
      farther,
    )
  }
}

// Just past an offset that's too low is one that isn't too high, so some whole number is neither.
proof fn the_sides_leave_no_gap(gates: [Gate], here: Int, next: Int) {
  require gates.size >= 1 and are_narrowed(gates)

  spec gate = gates[gates.size - 1]
  spec earlier = gates[..gates.size - 1]

  require gate.low <= next <= gate.high

  claim clears(earlier, :inward, here - 1, next) or clears(earlier, :outward, -here, -next)

  if earlier.last() is some(before) {
    if here <= before.low {
      farther_over_clears_too(earlier, :outward, -before.low, -gate.low, -here, -next)
    } else if here > before.high {
      farther_over_clears_too(earlier, :inward, before.high, gate.high, here - 1, next)
    } else {
      back = 2 * (here - 1) - next + before.bend(:inward) + 1
      the_sides_leave_no_gap(earlier, back, here - 1)
      farther_over_clears_too(
        earlier[..earlier.size - 1],
        :outward,
        -back,
        1 - here,
        next - 2 * here + before.bend(:outward),
        -here,
      )
    }
  }
}

proof fn a_line_that_passes_clears(line: [Offset], gates: [Gate]) {
  require 1 <= gates.size < line.size and passes(line, gates)

  spec at = gates.size - 1
  claim clears_both(gates, line[at], line[at + 1])

  if at > 0 {
    (earlier, straight) = (gates[..at], 2 * line[at] - line[at + 1])
    a_line_that_passes_clears(line, earlier)
    farther_over_clears_too(
      earlier,
      :inward,
      line[at - 1],
      line[at],
      straight + gates[at].bend(:inward),
      line[at],
    )
    farther_over_clears_too(
      earlier,
      :outward,
      -line[at - 1],
      -line[at],
      gates[at].bend(:outward) - straight,
      -line[at],
    )
  }
}

// Whether a line through the gates could go on to this offset.
spec fn can_reach(gates: [Gate], side: Side, next: Int) -> Bool {
  gates.last() is some(gate) and clears(gates, side, gate.most(side), next)
}

proof fn a_line_that_passes_is_in_reach(line: [Offset], gates: [Gate]) {
  require 1 <= gates.size < line.size and passes(line, gates)

  spec at = gates.size - 1
  claim can_reach(gates, :inward, line[at + 1]) and can_reach(gates, :outward, -line[at + 1])

  a_line_that_passes_clears(line, gates)
  farther_over_clears_too(gates, :inward, line[at], line[at + 1], gates[at].high, line[at + 1])
  farther_over_clears_too(gates, :outward, -line[at], -line[at + 1], -gates[at].low, -line[at + 1])
}

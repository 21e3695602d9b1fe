import random

fn gate(measured: Int, low: Int, high: Int) -> Gate {
  Gate { measured: Versine(measured), low: Offset(low), high: Offset(high) }
}

// Whether the last offset of a line is in its gate, and leaves the versine before it in range.
fn ends_well(gates: [Gate], line: [Int]) -> Bool {
  at = line.size - 1
  if not (gates[at].low <= line[at] <= gates[at].high) { return false }
  at < 2 or (gates[at - 1].measured + line[at - 2] - 2 * line[at - 1] + line[at]).abs() <= 9999
}

// Tries every way to finish a line.
fn can_finish(gates: [Gate], line: List<Int>) -> Bool {
  next = gates.get(line.size) else return true
  for offset in next.low..=next.high {
    longer = line + [offset]
    if ends_well(gates, longer) and can_finish(gates, longer) { return true }
  }

  false
}

fn expect_through(gates: [Gate], line: [Offset]) {
  offsets = line.map(offset => Int(offset))
  expect line.size == gates.size
  for size in 1..=line.size { expect ends_well(gates, offsets[..size]) }
}

test "each offset is the nearest to 0 that its gate allows" {
  expect line_through([gate(0, 0, 0), gate(9, -15, -5), gate(9, -3, 3), gate(0, 2, 4)])
    == [0, -5, 0, 2]
}

test "neighbors move too, where a versine has no room to change" {
  (end, free) = (gate(0, 0, 0), gate(0, -99, 99))
  expect line_through([end, free, gate(9999, -15, -5), end]) == [0, -10, -5, 0]
  expect line_through([end, gate(-9999, 5, 15), free, end]) == [0, 5, 10, 0]
  expect line_through([end, gate(9999, -15, -5), end]) is none
}

test "no line passes a gate that's shut" {
  var gates = List.filled(4, gate(0, -9, 9))
  gates[each(0..4)] = gate(0, 3, 2)
  expect line_through(gates) is none
}

test "a line is found just when trying every offset finds one" (seed: u64) {
  var rng = random.new(seed)
  for _ in 0..20 {
    gates = List.filled_by(2 + rng.below(7), _ => {
      low = rng.below(7) - 5
      gate((rng.below(3) - 1) * (9999 - rng.below(3)), low, low + rng.below(6))
    })

    found = line_through(gates)
    expect (found is not none) == can_finish(gates, [])
    if found is some(line) { expect_through(gates, line) }
  }
}

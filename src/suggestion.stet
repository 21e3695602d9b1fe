// Breaks the way from a proposal to a goal into single millimeters.
import ./change { Change }
import ./survey { Versine }

// As by hand, the total is put right first, and then millimeters are moved in order along the
// track.
pub fn next_change(proposed: [Versine], goal: [Versine]) -> Change? {
  require proposed.size == goal.size

  // The suggestions end just when the goal is reached, and each takes a station 1 mm toward it.
  claim (result is none) == (proposed == goal)
  claim if result is some(:move(from, to)) {
    proposed[from] > goal[from] and proposed[to] < goal[to]
  }

  claim if result is some(:propose(at, versine)) {
    proposed[at] != goal[at] and versine == proposed[at] + (goal[at] - proposed[at]).sign()
  }

  excess = excesses(proposed, goal)
  (high, low) = (excess.find_where(mm => mm > 0), excess.find_where(mm => mm < 0))
  match (high, low) {
    (none, none) => none
    (some(from), some(to)) if excess.sum() == 0 => :move(from, to)
    (_, some(at)) if excess.sum() < 0 => :propose(at, Versine(proposed[at] + 1))
    (some(at), _) => :propose(at, Versine(proposed[at] - 1))
    (none, some(_)) => panic("if stations are only too low, so is their total")
  }
}

pub fn changes_left(proposed: [Versine], goal: [Versine]) -> Int {
  excess = excesses(proposed, goal)
  max(excess.sum(mm => max(mm, 0)), excess.sum(mm => max(-mm, 0)))
}

fn excesses(proposed: [Versine], goal: [Versine]) -> List<Int> {
  List.filled_by(proposed.size, at => proposed[at] - goal[at])
}

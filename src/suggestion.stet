// Breaks the way from a proposal to a goal into single millimeters.
import ./change { Change }
import ./plan { Plan }
import ./survey { Versine }

// As by hand, the total is put right first, and then millimeters are moved in order along the
// track.
pub fn next_change(proposed: [Versine], goal: [Versine]) -> Change? {
  require proposed.size == goal.size

  // The suggestions end just when the goal is reached, and each takes a station 1 mm toward it.
  claim (result is none) == (proposed == goal)
  claim if result is some(:move(from, to)) {
    proposed[from] > goal[from] and proposed[to] < goal[to]
  }

  claim if result is some(:propose(at, versine)) {
    proposed[at] != goal[at] and versine == proposed[at] + (goal[at] - proposed[at]).sign()
  }

  // A millimeter is only added or removed while the total is wrong.
  claim (result is some(:move(_, _))) == (proposed != goal and proposed.sum() == goal.sum())
  claim if result is some(:propose(at, versine)) {
    versine - proposed[at] == (goal.sum() - proposed.sum()).sign()
  }

  proof surplus_less_shortfall(proposed, goal)
  excess = excesses(proposed, goal)
  prove excess.sum() == proposed.sum() - goal.sum()
  (high, low) = (excess.find_where(mm => mm > 0), excess.find_where(mm => mm < 0))
  match (high, low) {
    (none, none) => none
    (some(from), some(to)) if excess.sum() == 0 => :move(from, to)
    (_, some(at)) if excess.sum() < 0 => :propose(at, Versine(proposed[at] + 1))
    (some(at), _) => :propose(at, Versine(proposed[at] - 1))
    (none, some(_)) => panic("if stations are only too low, so is their total")
  }
}

// The millimeters that one list of versines has above another, station by station.
spec fn surplus(versines: [Versine], others: [Versine]) -> Int {
  range_list(0, min(versines.size, others.size)).sum(at => max(versines[at] - others[at], 0))
}

// A move mends a millimeter too many and one too few at once. Any other change mends just one.
pub spec fn distance(proposed: [Versine], goal: [Versine]) -> Int {
  max(surplus(proposed, goal), surplus(goal, proposed))
}

proof fn surplus_less_shortfall(proposed: [Versine], goal: [Versine]) {
  require proposed.size == goal.size
  claim surplus(proposed, goal) - surplus(goal, proposed) == proposed.sum() - goal.sum()
}

proof fn surplus_after(before: [Versine], goal: [Versine], at: Size, versine: Versine) {
  require goal.size == before.size and at < before.size

  spec after = before.with_item_at(at, versine)
  claim surplus(after, goal) - max(versine - goal[at], 0)
    == surplus(before, goal) - max(before[at] - goal[at], 0)
  claim surplus(goal, after) - max(goal[at] - versine, 0)
    == surplus(goal, before) - max(goal[at] - before[at], 0)

  stations = range_list(0, goal.size)
  sum_differs_at(stations, at, i => max(after[i] - goal[i], 0), i => max(before[i] - goal[i], 0))
}

// A change only alters the surplus at its own stations.
proof fn surplus_after_change(plan: Plan, goal: [Versine], change: Change, after: Plan) {
  require goal.size == plan.size() and change.fits(plan) and change.leads(plan, after)

  spec (was, now) = (plan.proposed, after.proposed)
  claim surplus(now, goal) - surplus(was, goal)
    == change.stations().sum(at => max(now[at] - goal[at], 0) - max(was[at] - goal[at], 0))
  claim surplus(goal, now) - surplus(goal, was)
    == change.stations().sum(at => max(goal[at] - now[at], 0) - max(goal[at] - was[at], 0))

  match change {
    :move(from, to) => {
      taken = was.with_item_at(from, now[from])
      prove now == taken.with_item_at(to, now[to])
      surplus_after(was, goal, from, now[from])
      surplus_after(taken, goal, to, now[to])
    }
    :propose(at, versine) => surplus_after(was, goal, at, versine)
  }
}

pub proof fn a_suggestion_is_one_closer(plan: Plan, goal: [Versine], change: Change, after: Plan) {
  require goal.size == plan.size() and next_change(plan.proposed, goal) == change
  require change.leads(plan, after)
  claim distance(after.proposed, goal) == distance(plan.proposed, goal) - 1

  surplus_less_shortfall(plan.proposed, goal)
  surplus_after_change(plan, goal, change, after)
}

pub proof fn one_millimeter_is_one_suggestion(plan: Plan, change: Change, after: Plan) {
  require change.mends(plan, after)
  claim distance(plan.proposed, after.proposed) == 1

  surplus_after_change(plan, after.proposed, change, after)
}

pub fn changes_left(proposed: [Versine], goal: [Versine]) -> Int {
  require proposed.size == goal.size
  claim result == distance(proposed, goal)
  claim result >= 0 and (result == 0) == (proposed == goal)

  excess = excesses(proposed, goal)
  max(excess.sum(mm => max(mm, 0)), excess.sum(mm => max(-mm, 0)))
}

fn excesses(proposed: [Versine], goal: [Versine]) -> List<Int> {
  List.filled_by(proposed.size, at => proposed[at] - goal[at])
}

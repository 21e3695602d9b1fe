// One round of the search: the cheapest way to nudge the versines that keeps the plan accepted.
part of closing

// Shifting one station alone takes nudges of 1, -2 and 1.
const nudges = [-2, -1, 0, 1, 2]

// The most that one round may change each running sum, in strides. More takes several rounds.
const first_reach = 4
const second_reach = 32
const first_span = 2 * first_reach + 1
const state_count = (2 * second_reach + 1) * first_span * nudges.size

// What a round's nudges do to one station's row of the worksheet, in strides.
data State { nudge: Int = 0, first_sum: Int = 0, second_sum: Int = 0 }

spec fn State.is_in_reach(self) -> Bool {
  -2 <= @nudge <= 2
    and -first_reach <= @first_sum <= first_reach
    and -second_reach <= @second_sum <= second_reach
}

fn State.index(self) -> Int {
  proved require @is_in_reach()
  claim 0 <= result < state_count and State.from_index(result) == self

  ((@second_sum + second_reach) * first_span + @first_sum + first_reach) * nudges.size
    + @nudge
    - nudges[0]
}

fn State.from_index(index: Size) -> State {
  claim if index < state_count { result.is_in_reach() }

  State {
    nudge: nudges[index % nudges.size],
    first_sum: index / nudges.size % first_span - first_reach,
    second_sum: index / nudges.size / first_span - second_reach,
  }
}

// Returns the state at the next station, or none if that's out of reach.
fn State.next(self, nudge: Int) -> State? {
  proved require @is_in_reach() and -2 <= nudge <= 2

  next = State { nudge, first_sum: @first_sum + nudge, second_sum: @second_sum + @first_sum }
  if next.first_sum.abs() > first_reach or next.second_sum.abs() > second_reach { return none }
  next
}

// Returns the cheapest accepted plan that one round can reach from an accepted plan.
fn Target.round(self, plan: Plan, stride: Stride) -> Plan {
  proved require plan.is_accepted() and @suits(plan)
  claim result.is_accepted() and result.stations == plan.stations and @suits(result)
  claim never panics

  var costs = List<Cost?>.filled(state_count, none)
  costs[State {}.index()] = Cost {}

  // For each station and state, this has the state before it on the cheapest way there.
  var origins = List<List<u16>>()
  for at, row in plan.rows() {
    invariant origins.size == at and are_costs_for(costs, at)
    invariant every index, cost in costs {
      if cost is not none { @leads_back(plan, stride, origins, index) }
    }

    (next_costs, origin) = @advance(plan, stride, at, row.shift, costs)
    costs = next_costs
    origins.push(origin)
  }

  var versines = copy plan.proposed, index = Size(cheapest_closed(costs).index())
  spec way = way_to(origins, index)
  proof the_way_back_is_sound(self, plan, stride, origins, index)
  for at, origin in reverse origins {
    invariant if at > 0 { index == way[at - 1] }
    invariant versines.size == plan.size() and every i, versine in versines {
      versine == plan.proposed[i] + if i < at { 0 } else { stride * State.from_index(way[i]).nudge }
    }

    versines[at] = Versine(versines[at] + stride * State.from_index(index).nudge)
    index = origin[index]
  }

  nudged = plan.with_proposed(versines)
  proof a_closed_way_is_accepted(self, plan, stride, way, nudged)
  nudged
}

// Takes the cheapest way to each state one station farther. Returns each state's cost there, and
// the state that it came from.
fn Target.advance(
  self,
  plan: Plan,
  stride: Stride,
  at: Size,
  shift: Int,
  costs: [Cost?],
) -> (List<Cost?>, List<u16>) {
  proved require @suits(plan) and at < plan.size() and are_costs_for(costs, at)
  proved require shift == plan.shift_by_hand(at) and plan.stations[at].limit.covers(shift)
  proved require -max_shift <= shift <= max_shift
  claim @are_steps(plan, stride, at, costs, result.0, result.1) and are_costs_for(result.0, at + 1)
  claim never panics

  bounds = plan.stations[at].limit.bounds()
  var next_costs = List<Cost?>.filled(state_count, none)
  var origin = List.filled(state_count, u16(0))
  for index, reached in costs {
    // Each state that has a cost so far is one allowed step from its origin.
    invariant @are_steps(plan, stride, at, costs, next_costs, origin)

    cost = reached else continue
    state = State.from_index(index)

    // A station's own nudge only shifts the track beyond it.
    next_shift = shift + 2 * stride * (state.second_sum + state.first_sum)
    if not bounds.has(next_shift) { continue }
    stray = @stray(at, next_shift)
    for tried, nudge in nudges {
      invariant every known in next_costs {
        if known is some(c) { c.is_for(at + 1) }
      }

      // Once a nudge of 0 has been tried from the start, the start has a cost here too.
      invariant if index > start or (index == start and nudges[..tried].has(0)) {
        next_costs[start] is not none
      }

      next = state.next(nudge) else continue
      versine = plan.proposed[at] + stride * nudge
      if not @span.has(versine) { continue }

      previous = if at == 0 { versine } else { plan.proposed[at - 1] + stride * state.nudge }
      next_cost = cost.plus(versine - @wanted[at], stray, versine - previous)
      if next_costs[next.index()] is some(known) and known <= next_cost { continue }
      next_costs[next.index()] = next_cost
      origin[next.index()] = u16(index)
    }
  }

  (next_costs, origin)
}

// Of the last station's states, only those with both sums unchanged keep the plan closed.
fn cheapest_closed(costs: [Cost?]) -> State {
  proved require costs.size == state_count and costs[start] is not none
  claim never panics
  claim result.is_in_reach() and result.first_sum == 0 and result.second_sum == 0
  claim costs[result.index()] is not none

  closed = nudges.filter_map(nudge => costs[State { nudge }.index()].map(cost => (cost, nudge)))
  (_, nudge) = closed.min() else panic("nudging nothing keeps the plan closed")
  State { nudge }
}

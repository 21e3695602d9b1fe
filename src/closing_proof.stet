// Why each round of the search ends at an accepted plan. A *way* lists the index of a state for
// each station.
part of closing

// The state before the first station, in which nothing has been nudged.
const start: Size = State {}.index()

const max_square = max_gap * max_gap
const max_departure = versine_weight * max_square + max_stray

// Whether this could be the cost of so many stations, which keeps it from overflowing.
spec fn Cost.is_for(self, station_count: Int) -> Bool {
  0 <= @departure <= station_count * max_departure and 0 <= @steps <= station_count * max_square
}

// Nudging nothing is always allowed, so the state that a way starts in always has a cost.
spec fn are_costs_for(costs: [Cost?], station_count: Int) -> Bool {
  costs.size == state_count and costs[start] is not none and every known in costs {
    if known is some(cost) { cost.is_for(station_count) }
  }
}

spec fn Target.suits(self, plan: Plan) -> Bool {
  @wanted.size == plan.size()
    and @wanted_shifts.size == plan.size()
    and every versine in plan.proposed { @span.lowest <= versine <= @span.highest }
}

// Whether a way may go from one state to another at a station.
spec fn Target.may_step(self, plan: Plan, stride: Int, at: Int, from: Int, to: Int) -> Bool {
  opaque
  if not (0 <= at < plan.size() and 0 <= from < state_count and 0 <= to < state_count) {
    return false
  }

  (was, now) = (State.from_index(from), State.from_index(to))
  now.first_sum == was.first_sum + now.nudge
    and now.second_sum == was.second_sum + was.first_sum
    and @span.lowest <= plan.proposed[at] + stride * now.nudge <= @span.highest
    and plan.stations[at].limit.covers(plan.shift_by_hand(at) + 2 * stride * now.second_sum)
}

// Whether each state that has a cost at a station is one step from its origin, which had a cost
// too.
spec fn Target.are_steps(
  self,
  plan: Plan,
  stride: Int,
  at: Int,
  costs: [Cost?],
  next_costs: [Cost?],
  origin: [u16],
) -> Bool {
  next_costs.size == state_count
    and origin.size == state_count
    and every index, cost in next_costs {
      if cost is not none {
        costs.get(origin[index]) is some(some(_))
          and @may_step(plan, stride, at, origin[index], index)
      }
    }
}

// Whether following the origins back from a state takes only such steps, and ends at the start.
spec fn Target.leads_back(self, plan: Plan, stride: Int, origins: [List<u16>], index: Int) -> Bool {
  origin = origins.last() else return index == start
  at = origins.size - 1
  origin.get(index) is some(from)
    and @may_step(plan, stride, at, from, index)
    and @leads_back(plan, stride, origins[..at], from)
}

spec fn way_to(origins: [List<u16>], index: Int) -> [Int] {
  claim result.size == origins.size and (origins.is_empty() or result.last() == index)

  origin = origins.last() else return []
  way_to(origins[..origins.size - 1], origin.get(index) else 0) + [index]
}

spec fn before(way: [Int], at: Int) -> Int { way.get(at - 1) else start }

spec fn Target.is_way(self, plan: Plan, stride: Int, way: [Int]) -> Bool {
  every at, index in way {
    0 <= index < state_count and @may_step(plan, stride, at, before(way, at), index)
  }
}

proof fn the_way_back_is_sound(
  target: Target,
  plan: Plan,
  stride: Int,
  origins: [List<u16>],
  index: Int,
) {
  require target.leads_back(plan, stride, origins, index)

  spec way = way_to(origins, index)
  claim target.is_way(plan, stride, way)
  claim every at, origin in origins {
    origin.get(way[at]) is some(from) and from == before(way, at)
  }

  if origins.last() is some(origin) {
    the_way_back_is_sound(target, plan, stride, origins[..origins.size - 1], origin[index])
  }
}

spec fn is_nudged(plan: Plan, stride: Int, way: [Int], nudged: Plan) -> Bool {
  way.size == plan.size() and nudged.stations == plan.stations and every at, index in way {
    0 <= index < state_count
      and nudged.proposed[at] == plan.proposed[at] + stride * State.from_index(index).nudge
  }
}

proof fn states_track_the_sums(
  target: Target,
  plan: Plan,
  stride: Int,
  way: [Int],
  nudged: Plan,
  at: Size,
) {
  require target.is_way(plan, stride, way)
    and is_nudged(plan, stride, way, nudged)
    and at < plan.size()

  spec state = State.from_index(way[at])
  claim first_sum_at(nudged.differences(), at)
    == first_sum_at(plan.differences(), at) + stride * state.first_sum
  claim second_sum_at(nudged.differences(), at)
    == second_sum_at(plan.differences(), at) + stride * state.second_sum

  prove target.may_step(plan, stride, at, before(way, at), way[at])
  if at > 0 {
    states_track_the_sums(target, plan, stride, way, nudged, at - 1)
  }
}

proof fn a_closed_way_is_accepted(
  target: Target,
  plan: Plan,
  stride: Int,
  way: [Int],
  nudged: Plan,
) {
  require target.is_way(plan, stride, way)
    and is_nudged(plan, stride, way, nudged)
    and plan.is_accepted()

  spec end = State.from_index(way[way.size - 1])

  require end.first_sum == 0 and end.second_sum == 0

  claim nudged.is_accepted()

  states_track_the_sums(target, plan, stride, way, nudged, way.size - 1)
  prove every at, station in nudged.stations { station.limit.covers(nudged.shift_by_hand(at)) } by {
    states_track_the_sums(target, plan, stride, way, nudged, at)
  }
}

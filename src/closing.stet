// Finds an accepted plan that's close to the trainee's proposal, in its versines and its shifts. If
// one millimeter puts the proposal right, there's no need to search.
//
// The search starts from an accepted plan that leaves the track alone as far as it can, and
// works toward the proposal through accepted plans only. Each round nudges every versine up or down
// by at most two strides, and picks the best combination by dynamic programming. When that
// stops helping, the stride is halved. The result is close, but isn't always the closest.
import ./change { Change }
import ./plan { Plan }
import ./repair
import ./span { Span }
import ./starting_plan
import ./suggestion { distance }
import ./survey { Versine, max_stations, max_versine }
import ./worksheet { first_sum_at, max_shift, second_sum_at }

part closing_proof

// Shifting one station alone takes nudges of 1, -2 and 1.
const nudges = [-2, -1, 0, 1, 2]

// The most that one round may change each running sum, in strides. More takes several rounds.
const first_reach = 4
const second_reach = 32
const first_span = 2 * first_reach + 1
const state_count = (2 * second_reach + 1) * first_span * nudges.size

type Stride = Int where 1 <= it <= max_versine

// What a round's nudges do to one station's row of the worksheet, in strides.
data State { nudge: Int = 0, first_sum: Int = 0, second_sum: Int = 0 }

spec fn State.is_in_reach(self) -> Bool {
  -2 <= @nudge <= 2
    and -first_reach <= @first_sum <= first_reach
    and -second_reach <= @second_sum <= second_reach
}

fn State.index(self) -> Int {
  proved require @is_in_reach()
  claim 0 <= result < state_count and State.from_index(result) == self

  ((@second_sum + second_reach) * first_span + @first_sum + first_reach) * nudges.size
    + @nudge
    - nudges[0]
}

fn State.from_index(index: Size) -> State {
  claim if index < state_count { result.is_in_reach() }

  State {
    nudge: nudges[index % nudges.size],
    first_sum: index / nudges.size % first_span - first_reach,
    second_sum: index / nudges.size / first_span - second_reach,
  }
}

// Returns the state at the next station, or none if that's out of reach.
fn State.next(self, nudge: Int) -> State? {
  proved require @is_in_reach() and -2 <= nudge <= 2

  next = State { nudge, first_sum: @first_sum + nudge, second_sum: @second_sum + @first_sum }
  if next.first_sum.abs() > first_reach or next.second_sum.abs() > second_reach { return none }
  next
}

// The most that a versine can differ from another, even one that's been nudged out of range.
const max_gap = 4 * max_versine

type Gap = Int where -max_gap <= it <= max_gap

// A shift, even one that's been nudged out of range.
type Shift = Int where -2 * max_shift <= it <= 2 * max_shift

const max_stray = 4 * max_shift

type Stray = Int where 0 <= it <= max_stray

// A versine that's 1 mm from hers costs as much as a shift that strays by this many. With much
// less, a large correction leaves kinks. With much more, the search takes longer.
const versine_weight = 256

// The departure adds up the squared gaps from her versines, and how far each shift strays. Squares
// spread a correction thinly, so that it doesn't make a new kink. The squared steps between
// neighbors break a tie.
data Cost { departure: Int = 0, steps: Int = 0 }

Cost is Ordered

fn Cost.plus(self, gap: Gap, stray: Stray, step: Gap) -> Cost {
  proved require @is_for(max_stations)
  claim 0 <= result.departure - @departure <= max_departure
    and 0 <= result.steps - @steps <= max_square

  Cost { departure: @departure + versine_weight * (gap * gap) + stray, steps: @steps + step * step }
}

// What a search aims for, which is fixed when it begins: her versines and shifts, and how far a
// plan may go from them.
data Target {
  wanted: List<Versine>,
  // A range may need versines beyond any that were measured or proposed, so this takes in the
  // starting plan's too.
  span: Span,
  wanted_shifts: List<Shift>,
  // The farthest that a limit or an end forces any of her shifts to go, toward each side. Since a
  // correction carries the track beyond it, a shift only strays once it has gone farther than that.
  forced_inward: Stray,
  forced_outward: Stray,
}

fn Target.new(proposal: Plan, first: Plan) -> Target {
  proved require first.stations == proposal.stations
  claim result.suits(first) and result.suits(proposal)
  claim never panics

  wanted_shifts = proposal.rows().map(row => Shift(row.shift))
  var forced_inward: Stray = 0, forced_outward: Stray = 0
  for at, shift in wanted_shifts {
    allowed = proposal.shift_bounds(at)
    forced_inward = Stray(max(forced_inward, allowed.lowest - shift))
    forced_outward = Stray(max(forced_outward, shift - allowed.highest))
  }

  span = Span(proposal.measured() + proposal.proposed + first.proposed)
  Target { wanted: proposal.proposed, span, wanted_shifts, forced_inward, forced_outward }
}

fn Target.stray(self, at: Size, shift: Shift) -> Stray {
  proved require at < @wanted_shifts.size

  inward = shift - @wanted_shifts[at]
  Stray(max(max(inward - @forced_inward, -inward - @forced_outward), 0))
}

// A long search is done a turn at a time, so that keys are read in between.
pub type Progress = found(Plan) | searching(Search)

// A search that has more to try. `best` is the closest plan so far.
pub type Search { target: Target, pub readonly best: Plan, stride: Stride }
  claim @best.is_accepted() and @target.suits(@best)

// A turn's rounds cover about this many stations in all, which takes a few tenths of a second.
const stations_per_turn = 1000

// Returns none if no plan for this survey would be accepted.
pub fn begin(proposal: Plan) -> Progress? {
  claim (result is none) == proposal.has_impossible_limits()
  claim if result is some(progress) { progress.has_a_plan_for(proposal) }
  claim if proposal.is_accepted() { result is some(:found(plan)) and plan == proposal }
  claim every change: Change, after: Plan {
    if change.mends(proposal, after) and not proposal.is_accepted() {
      result is some(:found(plan)) and distance(proposal.proposed, plan.proposed) == 1
    }
  }

  claim never panics

  if proposal.is_accepted() { return :found(proposal) }
  if repair.find(proposal) is some(repaired) { return :found(repaired) }

  best = try starting_plan.find(proposal)
  target = Target(proposal, best)

  // One plan is accepted and the other isn't, so their versines differ, and there's a stride to
  // take.
  prove best.proposed != proposal.proposed
  stride = Stride((target.span.highest - target.span.lowest).ceil_div(2))
  :searching(Search { target, best, stride })
}

// Whether what's been found so far is an accepted plan for the same survey.
pub spec fn Progress.has_a_plan_for(self, proposal: Plan) -> Bool {
  match self {
    :found(plan) => plan.stations == proposal.stations and plan.is_accepted()
    :searching(search) => search.best.stations == proposal.stations
  }
}

// No part of this is ever negative, so it can't go down for ever.
pub spec fn Search.work_left(self) -> (Int, Int, Int) {
  cost = @target.cost(@best)
  (@stride, max(cost.departure, 0), max(cost.steps, 0))
}

pub fn Search.take_turn(take self) -> Progress {
  claim result.has_a_plan_for((old self).best)
  claim if result is :searching(later) { later.work_left() < (old self).work_left() }
  claim never panics
  claim terminates

  for done in 0..stations_per_turn.ceil_div(@best.size()) {
    // Each round lowers the cost, or else the stride.
    invariant if done == 0 {
      identical(self, old self)
    } else {
      @work_left() < (old self).work_left()
    }

    nudged = @target.round(@best, @stride)
    if @target.cost(nudged) < @target.cost(@best) {
      @best = nudged
    } else {
      @stride = Stride.of(@stride / 2) else return :found(@best)
    }
  }

  :searching(self)
}

fn Target.cost(self, plan: Plan) -> Cost {
  proved require @suits(plan)
  claim never panics
  claim result.is_for(plan.size())

  var cost = Cost {}
  for at, row in plan.rows() {
    versine = plan.proposed[at]
    step = if at == 0 { 0 } else { versine - plan.proposed[at - 1] }
    cost = cost.plus(versine - @wanted[at], @stray(at, row.shift), step)
  }

  cost
}

// Returns the cheapest accepted plan that one round can reach from an accepted plan.
fn Target.round(self, plan: Plan, stride: Stride) -> Plan {
  proved require plan.is_accepted() and @suits(plan)
  claim result.is_accepted() and result.stations == plan.stations and @suits(result)
  claim never panics

  var costs = List<Cost?>.filled(state_count, none)
  costs[State {}.index()] = Cost {}

  // For each station and state, this has the state before it on the cheapest way there.
  var origins = List<List<u16>>()
  for at, row in plan.rows() {
    invariant origins.size == at and are_costs_for(costs, at)
    invariant every index, cost in costs {
      if cost is not none { @leads_back(plan, stride, origins, index) }
    }

    (next_costs, origin) = @advance(plan, stride, at, row.shift, costs)
    costs = next_costs
    origins.push(origin)
  }

  var versines = copy plan.proposed, index = Size(cheapest_closed(costs).index())
  spec way = way_to(origins, index)
  proof the_way_back_is_sound(self, plan, stride, origins, index)
  for at, origin in reverse origins {
    invariant if at > 0 { index == way[at - 1] }
    invariant versines.size == plan.size() and every i, versine in versines {
      versine == plan.proposed[i] + if i < at { 0 } else { stride * State.from_index(way[i]).nudge }
    }

    versines[at] = Versine(versines[at] + stride * State.from_index(index).nudge)
    index = origin[index]
  }

  nudged = plan.with_proposed(versines)
  proof a_closed_way_is_accepted(self, plan, stride, way, nudged)
  nudged
}

// Takes the cheapest way to each state one station farther. Returns each state's cost there, and
// the state that it came from.
fn Target.advance(
  self,
  plan: Plan,
  stride: Stride,
  at: Size,
  shift: Int,
  costs: [Cost?],
) -> (List<Cost?>, List<u16>) {
  proved require @suits(plan) and at < plan.size() and are_costs_for(costs, at)
  proved require shift == plan.shift_by_hand(at) and plan.stations[at].limit.covers(shift)
  proved require -max_shift <= shift <= max_shift
  claim @are_steps(plan, stride, at, costs, result.0, result.1) and are_costs_for(result.0, at + 1)
  claim never panics

  var next_costs = List<Cost?>.filled(state_count, none)
  var origin = List.filled(state_count, u16(0))
  for index, reached in costs {
    // Each state that has a cost so far is one allowed step from its origin.
    invariant @are_steps(plan, stride, at, costs, next_costs, origin)

    cost = reached else continue
    state = State.from_index(index)

    // A station's own nudge only shifts the track beyond it.
    next_shift = shift + 2 * stride * (state.second_sum + state.first_sum)
    if not plan.stations[at].limit.allows(next_shift) { continue }
    stray = @stray(at, next_shift)
    for tried, nudge in nudges {
      invariant every known in next_costs {
        if known is some(c) { c.is_for(at + 1) }
      }

      // Once a nudge of 0 has been tried from the start, the start has a cost here too.
      invariant if index > start or (index == start and nudges[..tried].has(0)) {
        next_costs[start] is not none
      }

      next = state.next(nudge) else continue
      versine = plan.proposed[at] + stride * nudge
      if not @span.has(versine) { continue }

      previous = if at == 0 { versine } else { plan.proposed[at - 1] + stride * state.nudge }
      next_cost = cost.plus(versine - @wanted[at], stray, versine - previous)
      if next_costs[next.index()] is some(known) and known <= next_cost { continue }
      next_costs[next.index()] = next_cost
      origin[next.index()] = u16(index)
    }
  }

  (next_costs, origin)
}

// Of the last station's states, only those with both sums unchanged keep the plan closed.
fn cheapest_closed(costs: [Cost?]) -> State {
  proved require costs.size == state_count and costs[start] is not none
  claim never panics
  claim result.is_in_reach() and result.first_sum == 0 and result.second_sum == 0
  claim costs[result.index()] is not none

  closed = nudges.filter_map(nudge => costs[State { nudge }.index()].map(cost => (cost, nudge)))
  (_, nudge) = closed.min() else panic("nudging nothing keeps the plan closed")
  State { nudge }
}

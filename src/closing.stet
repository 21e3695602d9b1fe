// Finds an accepted plan that's close to the trainee's proposal, in its versines and its shifts. If
// one millimeter puts the proposal right, there's no need to search.
//
// The search starts from an accepted plan that leaves the track alone as far as it can, and
// works toward the proposal through accepted plans only. Each round nudges every versine up or down
// by at most two strides, and picks the best combination by dynamic programming. When that
// stops helping, the stride is halved. The result is close, but isn't always the closest.
import ./change { Change }
import ./plan { Plan }
import ./repair
import ./span { Span }
import ./starting_plan
import ./suggestion { distance }
import ./survey { Versine, max_stations, max_versine }
import ./worksheet { first_sum_at, max_shift, second_sum_at }

part closing_target, closing_round, closing_proof

// How many millimeters a nudge of 1 is.
type Stride = Int where 1 <= it <= max_versine

// A long search is done a turn at a time, so that keys are read in between.
pub type Progress = found(Plan) | searching(Search)

// A search that has more to try. `best` is the closest plan so far.
pub type Search { target: Target, pub readonly best: Plan, stride: Stride }
  claim @best.is_accepted() and @target.suits(@best)

// A turn's rounds cover about this many stations in all, which takes a few tenths of a second.
const stations_per_turn = 1000

// Returns none if no plan for this survey would be accepted.
pub fn begin(proposal: Plan) -> Progress? {
  claim (result is none) == proposal.has_impossible_limits()
  claim if result is some(progress) { progress.has_a_plan_for(proposal) }
  claim if proposal.is_accepted() { result is some(:found(plan)) and plan == proposal }
  claim every change: Change, after: Plan {
    if change.mends(proposal, after) and not proposal.is_accepted() {
      result is some(:found(plan)) and distance(proposal.proposed, plan.proposed) == 1
    }
  }

  claim never panics

  if proposal.is_accepted() { return :found(proposal) }
  if repair.find(proposal) is some(repaired) { return :found(repaired) }

  best = try starting_plan.find(proposal)
  target = Target(proposal, best)

  // One plan is accepted and the other isn't, so their versines differ, and there's a stride to
  // take.
  prove best.proposed != proposal.proposed
  stride = Stride((target.span.highest - target.span.lowest).ceil_div(2))
  :searching(Search { target, best, stride })
}

// Whether what's been found so far is an accepted plan for the same survey.
pub spec fn Progress.has_a_plan_for(self, proposal: Plan) -> Bool {
  match self {
    :found(plan) => plan.stations == proposal.stations and plan.is_accepted()
    :searching(search) => search.best.stations == proposal.stations
  }
}

// No part of this is ever negative, so it can't go down for ever.
pub spec fn Search.work_left(self) -> (Int, Int, Int) {
  cost = @target.cost(@best)
  (@stride, max(cost.departure, 0), max(cost.steps, 0))
}

pub fn Search.take_turn(take self) -> Progress {
  claim result.has_a_plan_for((old self).best)
  claim if result is :searching(later) { later.work_left() < (old self).work_left() }
  claim never panics
  claim terminates

  for done in 0..stations_per_turn.ceil_div(@best.size()) {
    // Each round lowers the cost, or else the stride.
    invariant if done == 0 {
      identical(self, old self)
    } else {
      @work_left() < (old self).work_left()
    }

    nudged = @target.round(@best, @stride)
    if @target.cost(nudged) < @target.cost(@best) {
      @best = nudged
    } else {
      @stride = Stride.of(@stride / 2) else return :found(@best)
    }
  }

  :searching(self)
}

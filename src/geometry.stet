// What the worksheet's numbers mean on the ground. These claims speak of the string and the rail,
// and not of running sums, so a slip in the method can't hide behind the same slip in its own
// claims.
import ./change { Change, effect, first_sum_after, sideways }
import ./plan { Plan }
import ./survey { Versine }
import ./worksheet { Row }

// The track before and after the survey stays where it is.
spec fn shift_at(rows: [Row], at: Int) -> Int {
  if 0 <= at < rows.size { rows[at].shift } else { 0 }
}

pub proof fn fixed_track_stays_put(plan: Plan, at: Size) {
  require plan.is_accepted() and at < plan.size()
  claim plan.stations[at].limit.allows(plan.rows()[at].shift)
  claim if at == 0 or at == plan.size() - 1 or plan.stations[at].limit is :bridge {
    plan.rows()[at].shift == 0
  }
}

// Track that has crept too close to a platform is never left there, or moved too far from it.
pub proof fn a_range_is_always_met(plan: Plan, at: Size) {
  require plan.is_accepted() and at < plan.size()

  spec shift = plan.rows()[at].shift
  claim if plan.stations[at].limit is :range(side, range) {
    range.least <= shift.abs() <= range.most and (shift == 0 or (shift > 0) == (side is :inward))
  }
}

// Shifting a station inward takes that much off its versine, and shifting either end of the string
// adds half as much. Both sides are doubled, to keep to whole numbers.
pub proof fn remeasuring_gives_the_proposal(plan: Plan, at: Size) {
  require plan.is_accepted() and at < plan.size()
  claim 2 * plan.proposed[at]
    == 2 * (plan.stations[at].measured - shift_at(plan.rows(), at))
      + shift_at(plan.rows(), at - 1)
      + shift_at(plan.rows(), at + 1)
}

pub proof fn a_change_carries_the_track_beyond(change: Change, plan: Plan, after: Plan, at: Size) {
  require change.fits(plan) and change.leads(plan, after) and at < plan.size()
  claim after.shift_by_hand(at) - plan.shift_by_hand(at) == change.shift_at(plan, at)

  if at > 0 {
    a_change_carries_the_track_beyond(change, plan, after, at - 1)
    first_sum_after(change, plan, after, at - 1)
  }
}

// Nothing before a move's two stations shifts, and all beyond them shifts as its sentence says.
pub proof fn a_move_does_what_it_says(plan: Plan, from: Size, to: Size, at: Size) {
  spec change = Change.move(from, to)

  require change.fits(plan) and at < plan.size()

  claim if at <= min(from, to) and change.applied_to(plan) returns after {
    effect(plan, after)[at] == 0
  }

  claim if at >= max(from, to)
      and change.applied_to(plan) returns after
      and change.describe(plan) returns sentence {
    ends = "from station {plan.stations[from].name} to station {plan.stations[to].name}"
    beyond = "all the track from station {plan.stations[max(from, to)].name} on"
    sentence == "1 mm {ends} shifts {beyond} by {sideways(effect(plan, after)[at])}."
  }

  if change.applied_to(plan) returns after {
    a_change_carries_the_track_beyond(change, plan, after, at)
  }
}

// Nothing up to a new versine's station shifts, and each station beyond it shifts farther than the
// one before, as its sentence says.
pub proof fn a_new_versine_does_what_it_says(
  plan: Plan,
  station: Size,
  versine: Versine,
  at: Size,
) {
  spec change = Change.propose(station, versine)

  require change.fits(plan) and at < plan.size()

  spec is_swung = at > station and versine != plan.proposed[station]
  claim if not is_swung and change.applied_to(plan) returns after { effect(plan, after)[at] == 0 }
  claim if is_swung
      and change.applied_to(plan) returns after
      and change.describe(plan) returns sentence {
    moved = effect(plan, after)
    (was, name) = (plan.proposed[station], plan.stations[station].name)
    values = "{versine} mm in place of {was} at station {name}"
    swing = sideways(moved[at] - moved[at - 1])
    sentence == "{values} swings the track beyond it, by a further {swing} at each station."
  }

  if change.applied_to(plan) returns after {
    a_change_carries_the_track_beyond(change, plan, after, at)
    if at > 0 {
      a_change_carries_the_track_beyond(change, plan, after, at - 1)
    }
  }
}

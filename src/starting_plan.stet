// Finds an accepted plan for the search to start from, whatever the trainee has proposed.
import ./corridor { Gate, Offset, passes }
import ./plan { Plan }
import ./survey { Versine }
import ./worksheet { first_sum_at, max_shift, second_sum_at }

part starting_plan_proof

const old_track = Gate { measured: 0, low: 0, high: 0 }

// Shifts the track only as far as its ranges demand.
pub fn find(plan: Plan) -> Plan? {
  claim if result is some(found) { found.is_accepted() and found.stations == plan.stations }
  claim (result is none) == plan.has_impossible_limits()
  claim plan.has_a_range() or (result is some(found) and found.proposed == plan.measured())
  claim never panics

  left_alone = plan.with_proposed(plan.measured())
  proof leaving_the_track_alone_is_accepted(left_alone)
  if left_alone.is_accepted() { return left_alone }

  gates = gates_for(plan)
  prove every other: Plan {
    if other.stations == plan.stations and other.is_accepted() { passes(line_of(other), gates) }
  } by {
    an_accepted_plan_passes(other, gates)
  }

  line = try corridor.line_through(gates)
  found = plan.with_proposed(List.filled_by(plan.size(), at => {
    Versine(plan.stations[at].measured + line[at] - 2 * line[at + 1] + line[at + 2])
  }))

  proof a_line_that_passes_is_accepted(line, gates, found)
  found
}

fn gates_for(plan: Plan) -> List<Gate> {
  claim are_gates_for(result, plan)

  [old_track] + List.filled_by(plan.size(), at => gate_for(plan, at)) + [old_track]
}

// A gate's offsets are half the shifts.
fn gate_for(plan: Plan, at: Size) -> Gate {
  proved require at < plan.size()
  claim is_gate_for(result, plan, at)

  shifts = plan.shift_bounds(at)
  Gate {
    measured: plan.stations[at].measured,
    low: Offset(shifts.lowest / 2),
    high: Offset(shifts.highest / 2),
  }
}

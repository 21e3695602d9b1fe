// Finds an accepted plan for the search to start from, whatever the trainee has proposed.
import ./corridor { Gate, Offset }
import ./plan { Plan }
import ./survey { Limit, Versine }
import ./worksheet { first_sum_at, max_shift }

const old_track = Gate { measured: 0, low: 0, high: 0 }

// Shifts the track only as far as its ranges demand. Returns none if no plan can meet them.
pub fn find(plan: Plan) -> Plan? {
  left_alone = plan.with_proposed(plan.measured())
  if left_alone.is_accepted() { return left_alone }

  line = try corridor.line_through(gates_for(plan))
  plan.with_proposed(List.filled_by(plan.size(), at => {
    Versine(plan.stations[at].measured + line[at] - 2 * line[at + 1] + line[at + 2])
  }))
}

fn gates_for(plan: Plan) -> List<Gate> {
  [old_track] + List.filled_by(plan.size(), at => gate_for(plan, at)) + [old_track]
}

fn gate_for(plan: Plan, at: Size) -> Gate {
  station = plan.stations[at]
  (lowest, highest) = shifts_within(station.limit)

  // A plan that closes moves neither end.
  reach = if at == 0 or at == plan.size() - 1 { 0 } else { max_shift }
  Gate {
    measured: station.measured,
    low: Offset(max(lowest, -reach).ceil_div(2)),
    high: Offset(min(highest, reach).floor_div(2)),
  }
}

fn shifts_within(limit: Limit) -> (Int, Int) {
  match limit {
    :bridge => (0, 0)
    :room(inward, outward) => (-(outward else max_shift), inward else max_shift)
    :range(:inward, range) => (range.least, range.most)
    :range(:outward, range) => (-range.most, -range.least)
  }
}

pub proof fn leaving_the_track_alone_is_accepted(plan: Plan) {
  require plan.proposed == plan.measured()
  require every station in plan.stations { station.limit is not :range(_, _) }
  claim plan.is_accepted()

  prove every at in 0..plan.size() { first_sum_at(plan.differences(), at) == 0 }
}

// Why the lines through a survey's gates are just its accepted plans. A line begins on the old
// track, so a station's offset is at the index after its own.
part of starting_plan

spec fn is_gate_for(gate: Gate, plan: Plan, at: Int) -> Bool {
  station = plan.stations.get(at) else return false
  reach = if at == 0 or at == plan.size() - 1 { 0 } else { max_shift }
  gate.measured == station.measured and every offset: Offset {
    gate.admits(offset) == (station.limit.covers(2 * offset) and -reach <= 2 * offset <= reach)
  }
}

spec fn are_gates_for(gates: [Gate], plan: Plan) -> Bool {
  gates.size == plan.size() + 2
    and gates[0] == old_track
    and gates[gates.size - 1] == old_track
    and every at in 1..=plan.size() { is_gate_for(gates[at], plan, at - 1) }
}

fn line_of(plan: Plan) -> List<Offset> {
  claim result.size == plan.size() + 2 and result[0] == 0 and result[result.size - 1] == 0
  claim every at in 1..=plan.size() {
    result[at] == second_sum_at(plan.differences(), at - 1)
      and -max_shift <= 2 * result[at] <= max_shift
  }

  claim never panics

  rows = plan.rows()
  List.filled_by(
    rows.size + 2,
    at => Offset(if 1 <= at <= rows.size { rows[at - 1].shift / 2 } else { 0 }),
  )
}

proof fn an_accepted_plan_passes(plan: Plan, gates: [Gate]) {
  require plan.is_accepted() and are_gates_for(gates, plan)
  claim passes(line_of(plan), gates)

  // The line bends by just the differences, so its versines are the plan's, which are in range.
  line = line_of(plan)
  prove every at in 1..=plan.size() {
    line[at - 1] - 2 * line[at] + line[at + 1] == plan.differences()[at - 1]
  }
}

spec fn follows(plan: Plan, line: [Offset]) -> Bool {
  line.size == plan.size() + 2
    and line[0] == 0
    and line[1] == 0
    and every at, difference in plan.differences() {
      difference == line[at] - 2 * line[at + 1] + line[at + 2]
    }
}

proof fn the_sums_give_the_line(plan: Plan, line: [Offset], at: Size) {
  require follows(plan, line) and at < plan.size()
  claim first_sum_at(plan.differences(), at) == line[at + 2] - line[at + 1]
  claim second_sum_at(plan.differences(), at) == line[at + 1]

  if at > 0 { the_sums_give_the_line(plan, line, at - 1) }
}

proof fn a_line_that_passes_is_accepted(line: [Offset], gates: [Gate], plan: Plan) {
  require are_gates_for(gates, plan) and passes(line, gates) and follows(plan, line)
  claim plan.is_accepted()

  the_sums_give_the_line(plan, line, plan.size() - 1)
  prove every at, station in plan.stations { station.limit.covers(plan.shift_by_hand(at)) } by {
    the_sums_give_the_line(plan, line, at)
  }
}

proof fn leaving_the_track_alone_is_accepted(plan: Plan) {
  require plan.proposed == plan.measured()
  claim plan.has_a_range() or plan.is_accepted()

  prove every at in 0..plan.size() { first_sum_at(plan.differences(), at) == 0 }
}

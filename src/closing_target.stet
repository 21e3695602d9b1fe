// What a search aims for, and the cost that says how far a plan is from it.
part of closing

// The most that a versine can differ from another, even one that's been nudged out of range.
const max_gap = 4 * max_versine

type Gap = Int where -max_gap <= it <= max_gap

// A shift, even one that's been nudged out of range.
type Shift = Int where -2 * max_shift <= it <= 2 * max_shift

const max_stray = 4 * max_shift

type Stray = Int where 0 <= it <= max_stray

// A versine that's 1 mm from hers costs as much as a shift that strays by this many. With much
// less, a large correction leaves kinks. With much more, the search takes longer.
const versine_weight = 256

// The departure adds up the squared gaps from her versines, and how far each shift strays. Squares
// spread a correction thinly, so that it doesn't make a new kink. The squared steps between
// neighbors break a tie.
data Cost { departure: Int = 0, steps: Int = 0 }

Cost is Ordered

fn Cost.plus(self, gap: Gap, stray: Stray, step: Gap) -> Cost {
  proved require @is_for(max_stations)
  claim 0 <= result.departure - @departure <= max_departure
    and 0 <= result.steps - @steps <= max_square

  Cost { departure: @departure + versine_weight * (gap * gap) + stray, steps: @steps + step * step }
}

// What a search aims for, which is fixed when it begins: her versines and shifts, and how far a
// plan may go from them.
data Target {
  wanted: List<Versine>,
  // A range may need versines beyond any that were measured or proposed, so this takes in the
  // starting plan's too.
  span: Span,
  wanted_shifts: List<Shift>,
  // The farthest that a limit or an end forces any of her shifts to go, toward each side. Since a
  // correction carries the track beyond it, a shift only strays once it has gone farther than that.
  forced_inward: Stray,
  forced_outward: Stray,
}

fn Target.new(proposal: Plan, first: Plan) -> Target {
  proved require first.stations == proposal.stations
  claim result.suits(first) and result.suits(proposal)
  claim never panics

  wanted_shifts = proposal.rows().map(row => Shift(row.shift))
  var forced_inward: Stray = 0, forced_outward: Stray = 0
  for at, shift in wanted_shifts {
    allowed = proposal.shift_bounds(at)
    forced_inward = Stray(max(forced_inward, allowed.lowest - shift))
    forced_outward = Stray(max(forced_outward, shift - allowed.highest))
  }

  span = Span(proposal.measured() + proposal.proposed + first.proposed)
  Target { wanted: proposal.proposed, span, wanted_shifts, forced_inward, forced_outward }
}

fn Target.stray(self, at: Size, shift: Shift) -> Stray {
  proved require at < @wanted_shifts.size

  inward = shift - @wanted_shifts[at]
  Stray(max(max(inward - @forced_inward, -inward - @forced_outward), 0))
}

fn Target.cost(self, plan: Plan) -> Cost {
  proved require @suits(plan)
  claim never panics
  claim result.is_for(plan.size())

  var cost = Cost {}
  for at, row in plan.rows() {
    versine = plan.proposed[at]
    step = if at == 0 { 0 } else { versine - plan.proposed[at - 1] }
    cost = cost.plus(versine - @wanted[at], @stray(at, row.shift), step)
  }

  cost
}

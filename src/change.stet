// One small correction to a plan, and what it does to the track.
import ./plan { Plan }
import ./survey { Versine, max_versine }
import ./worksheet { first_sum_at }

pub type Change =
  | move(from: Size, to: Size)  // one millimeter
  | propose(at: Size, versine: Versine)

pub spec fn Change.fits(self, plan: Plan) -> Bool {
  match self {
    :move(from, to) => from < plan.size() and to < plan.size() and from != to
    :propose(at, _) => at < plan.size()
  }
}

pub spec fn Change.stations(self) -> [Int] {
  match self {
    :move(from, to) => [from, to]
    :propose(at, _) => [at]
  }
}

// What a change adds to one station's versine. Here and below, `plan` is as it stands before it.
pub spec fn Change.added_at(self, plan: Plan, at: Int) -> Int {
  match self {
    :move(from, to) => if at == from { -1 } else if at == to { 1 } else { 0 }
    :propose(station, versine) => {
      if at == station and at < plan.size() { versine - plan.proposed[at] } else { 0 }
    }
  }
}

pub spec fn Change.leads(self, plan: Plan, after: Plan) -> Bool {
  after.stations == plan.stations
    and every at, now in after.proposed { now == plan.proposed[at] + @added_at(plan, at) }
}

// Whether this moves, adds or removes just one millimeter, and leaves an accepted plan.
pub spec fn Change.mends(self, plan: Plan, after: Plan) -> Bool {
  @fits(plan) and @leads(plan, after) and after.is_accepted() and match self {
    :move(_, _) => true
    :propose(at, _) => @added_at(plan, at).abs() == 1
  }
}

// How much farther inward a change puts one station. The track swings out by 2 mm a station after
// one that loses a millimeter, and in by as much after one that gains it.
pub spec fn Change.shift_at(self, plan: Plan, at: Int) -> Int {
  match self {
    :move(from, to) => 2 * max(at - to, 0) - 2 * max(at - from, 0)
    :propose(station, _) => 2 * @added_at(plan, station) * max(at - station, 0)
  }
}

// What a change does to the first sum at a station.
pub proof fn first_sum_after(change: Change, plan: Plan, after: Plan, at: Size) {
  require change.fits(plan) and change.leads(plan, after) and at < plan.size()
  claim first_sum_at(after.differences(), at) - first_sum_at(plan.differences(), at)
    == match change {
      :move(from, to) => if from <= at < to { -1 } else if to <= at < from { 1 } else { 0 }
      :propose(station, _) => if station <= at { change.added_at(plan, station) } else { 0 }
    }

  if at > 0 { first_sum_after(change, plan, after, at - 1) }
}

pub fn Change.applied_to(self, take plan: Plan) -> Plan {
  claim if succeeds { result.stations == (old plan).stations }
  claim if succeeds and self is :move(_, _) { result.proposed.sum() == (old plan).proposed.sum() }
  claim if succeeds { @leads(old plan, result) }
  claim fails
    == (self is :move(from, to)
      and ((old plan).proposed[from] == -max_versine or (old plan).proposed[to] == max_versine))

  match self {
    :move(from, to) => plan.move_millimeter(from, to)
    :propose(at, versine) => plan.propose(at, versine)
  }

  plan
}

pub fn Change.first_station(self) -> Size {
  match self {
    :move(from, to) => min(from, to)
    :propose(at, _) => at
  }
}

pub fn Change.describe(self, plan: Plan) -> Text {
  match self {
    :move(from, to) => {
      ends = "from station {plan.stations[from].name} to station {plan.stations[to].name}"
      beyond = "all the track from station {plan.stations[max(from, to)].name} on"
      "1 mm {ends} shifts {beyond} by {sideways(2 * (from - to))}."
    }
    :propose(at, versine) if versine == plan.proposed[at] => {
      "{versine} mm is already proposed at station {plan.stations[at].name}, so nothing moves."
    }
    :propose(at, versine) => {
      values = "{versine} mm in place of {plan.proposed[at]} at station {plan.stations[at].name}"
      swing = sideways(2 * (versine - plan.proposed[at]))
      "{values} swings the track beyond it, by a further {swing} at each station."
    }
  }
}

pub fn sideways(shift: Int) -> Text {
  claim result == "{shift.abs()} mm {if shift >= 0 { "inward" } else { "outward" }}"

  if shift < 0 { "{-shift} mm outward" } else { "{shift} mm inward" }
}

// How much farther inward each station lies under the second plan.
pub fn effect(before: Plan, after: Plan) -> List<Int> {
  require after.size() == before.size()
  claim never panics
  claim result.size == before.size()
  claim every at, moved in result { moved == after.shift_by_hand(at) - before.shift_by_hand(at) }

  (rows_before, rows_after) = (before.rows(), after.rows())
  List.filled_by(before.size(), at => rows_after[at].shift - rows_before[at].shift)
}

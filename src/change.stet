// One small correction to a plan, and what it does to the track.
import ./plan { Plan }
import ./survey { Versine }

pub type Change =
  | move(from: Size, to: Size)  // one millimeter
  | propose(at: Size, versine: Versine)

pub fn Change.applied_to(self, take plan: Plan) -> Plan {
  claim if succeeds { result.stations == (old plan).stations }
  claim if succeeds and self is :move(_, _) { result.proposed.sum() == (old plan).proposed.sum() }

  match self {
    :move(from, to) => plan.move_millimeter(from, to)
    :propose(at, versine) => plan.propose(at, versine)
  }

  plan
}

pub fn Change.first_station(self) -> Size {
  match self {
    :move(from, to) => min(from, to)
    :propose(at, _) => at
  }
}

// `plan` is as it stands before the change.
pub fn Change.describe(self, plan: Plan) -> Text {
  match self {
    :move(from, to) => {
      ends = "from station {plan.stations[from].name} to station {plan.stations[to].name}"
      beyond = "all the track from station {plan.stations[max(from, to)].name} on"
      "1 mm {ends} shifts {beyond} by {sideways(2 * (from - to))}."
    }
    :propose(at, versine) if versine == plan.proposed[at] => {
      "{versine} mm is already proposed at station {plan.stations[at].name}, so nothing moves."
    }
    :propose(at, versine) => {
      values = "{versine} mm in place of {plan.proposed[at]} at station {plan.stations[at].name}"
      swing = sideways(2 * (versine - plan.proposed[at]))
      "{values} swings the track beyond it, by a further {swing} at each station."
    }
  }
}

pub fn sideways(shift: Int) -> Text {
  if shift < 0 { "{-shift} mm outward" } else { "{shift} mm inward" }
}

// How much farther inward each station lies under the second plan.
pub fn effect(before: Plan, after: Plan) -> List<Int> {
  (rows_before, rows_after) = (before.rows(), after.rows())
  List.filled_by(before.size(), at => rows_after[at].shift - rows_before[at].shift)
}

// Looks for a single millimeter that puts a plan right.
//
// Where the two sums end says how far apart a move's stations must be, or else which station must
// gain or lose a millimeter. So there's at most one change to try for each station.
import ./change { Change, first_sum_after }
import ./geometry
import ./plan { OutOfRange, Plan, Verdict }
import ./smoothing { roughness }
import ./span { Span }
import ./suggestion { distance }
import ./survey { Versine }

// A lower rank is better. So the smoothest repair is picked, but it only takes a versine beyond all
// those that are measured or proposed if there's no other way.
data Rank { has_new_extreme: Bool, roughness: Int }

Rank is Ordered

data Candidate { plan: Plan, rank: Rank }

pub fn find(plan: Plan) -> Plan? {
  claim if result is some(found) { is_repair(plan, found) }
  claim every change: Change, after: Plan {
    if change.mends(plan, after) { result is not none }
  }

  claim never panics

  (verdict, measured) = (plan.verdict(), plan.measured())
  known = Span(measured + plan.proposed)
  var best: Candidate? = none
  for at in 0..plan.size() {
    invariant every change: Change, after: Plan {
      if change.mends(plan, after) and own_station(change) < at { best is not none }
    }

    found = repaired_at(plan, verdict, at) else continue
    rank = Rank {
      has_new_extreme: not known.takes_in(Span(found.proposed)),
      roughness: roughness(found.proposed, measured),
    }

    // A tie goes to the later station, which leaves more of her shifts alone.
    if best is some(earlier) and earlier.rank < rank { continue }
    best = Candidate { plan: found, rank }
  }

  (try best).plan
}

spec fn is_repair(plan: Plan, found: Plan) -> Bool {
  found.stations == plan.stations
    and found.is_accepted()
    and distance(plan.proposed, found.proposed) == 1
}

// The station at which a change is tried.
spec fn own_station(change: Change) -> Int {
  match change {
    :move(at, _) | :propose(at, _) => at
  }
}

fn repaired_at(plan: Plan, verdict: Verdict, at: Size) -> Plan? {
  proved require verdict == plan.verdict() and at < plan.size()
  claim if result is some(found) { is_repair(plan, found) }
  claim every change: Change, after: Plan {
    if change.mends(plan, after) and own_station(change) == at { result is not none }
  } by {
    only_one_change_closes(plan, change, after)
  }

  claim never panics

  closing = try closing_change(plan, verdict, at)
  closed = closing.applied_to(plan) catch OutOfRange(_) { return none }
  if not closed.is_accepted() { return none }
  proof suggestion.one_millimeter_is_one_suggestion(plan, closing, closed)
  closed
}

// The change of one millimeter at this station, or from it, that would close both sums.
fn closing_change(plan: Plan, verdict: Verdict, at: Size) -> Change? {
  proved require at < plan.size()

  (first, second, beyond) = (verdict.first_sum, verdict.second_sum, plan.size() - 1 - at)
  if first == 0 and second != 0 and -at <= second <= beyond { return :move(at, at + second) }
  if (first == 1 and second == beyond) or (first == -1 and second == -beyond) {
    return :propose(at, try Versine.of(plan.proposed[at] - first))
  }

  none
}

proof fn only_one_change_closes(plan: Plan, change: Change, after: Plan) {
  require change.mends(plan, after)
  claim closing_change(plan, plan.verdict(), own_station(change)) == change

  first_sum_after(change, plan, after, plan.size() - 1)
  geometry.a_change_carries_the_track_beyond(change, plan, after, plan.size() - 1)
}

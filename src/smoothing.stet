// How rough a run of versines is, and a first proposal for a smoother one.
import ./survey { Versine }

// The versine at any station, even beyond the survey. There the old track goes on as it was
// measured at the nearer end.
spec fn versine_at(versines: [Versine], measured: [Versine], at: Int) -> Int {
  beyond = if at < 0 { measured.first() } else { measured.last() }
  versines.get(at) else beyond else 0
}

// How much the versine rises on the way into a station.
spec fn step_into(versines: [Versine], measured: [Versine], at: Int) -> Int {
  versine_at(versines, measured, at) - versine_at(versines, measured, at - 1)
}

// How much the step out of a station differs from the step into it.
spec fn kink_at(versines: [Versine], measured: [Versine], at: Int) -> Int {
  (step_into(versines, measured, at + 1) - step_into(versines, measured, at)).abs()
}

// The old track has no kink, except at the station next to each end.
pub spec fn roughness_by_hand(versines: [Versine], measured: [Versine]) -> Int {
  range_list(-1, versines.size + 1).sum(at => kink_at(versines, measured, at))
}

// Adds up how much the step between neighbors changes, from the old track before these versines to
// the old track after them.
pub fn roughness(versines: [Versine], measured: [Versine]) -> Int {
  require 1 <= measured.size == versines.size
  claim result == roughness_by_hand(versines, measured)

  // A jump from the old track, or back onto it, can't be hidden by what's proposed in between.
  claim result >= (versines[0] - measured[0]).abs()
  claim result >= (versines[versines.size - 1] - measured[measured.size - 1]).abs()

  (first, last) = (measured[0], measured[measured.size - 1])
  track = [first, first] + versines + [last, last]
  var total = 0
  for at in 2..track.size {
    invariant total == range_list(-1, at - 3).sum(done => kink_at(versines, measured, done))

    total += (track[at - 2] - 2 * track[at - 1] + track[at]).abs()
  }

  total
}

// Whether this is within 1 mm of a station's 1-2-1 average. An end stands in for its missing
// neighbor.
spec fn is_average_at(versines: [Versine], at: Int, average: Int) -> Bool {
  own = versines.get(at) else return false
  -4
    <= (versines.get(at - 1) else own) + 2 * own + (versines.get(at + 1) else own) - 4 * average
    <= 4
}

// Each station gives a quarter of its lead to a lower neighbor, rounded to whole millimeters.
// That's the usual 1-2-1 average, except that rounding can't change the total.
pub fn averaged(versines: [Versine]) -> List<Versine> {
  claim result.size == versines.size and result.sum() == versines.sum()
  claim every at, average in result { is_average_at(versines, at, average) }

  var smoother = List<Versine>(), received = 0
  for at, versine in versines {
    invariant smoother.sum() + received == versines[..at].sum()
    invariant if at == versines.size { received == 0 }
    invariant if at == 0 { received == 0 }
    invariant if 0 < at < versines.size { received == quarter(versines[at - 1] - versines[at]) }
    invariant every done, average in smoother { is_average_at(versines, done, average) }

    given = if at + 1 < versines.size { quarter(versine - versines[at + 1]) } else { 0 }
    smoother.push(Versine(versine + received - given))
    received = given
  }

  smoother
}

// Halves are rounded toward 0, or a bump of 2 mm would turn into a dip.
fn quarter(lead: Int) -> Int { (lead + lead.sign()) / 4 }

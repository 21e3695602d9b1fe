// How rough a run of versines is, and a first proposal for a smoother one.
import ./survey { Versine }

// How much the step out of a station differs from the step into it. The two ends have no kink.
pub spec fn kink_at(versines: [Versine], at: Int) -> Int {
  if not (0 < at < versines.size - 1) { return 0 }
  (step_in, step_out) = (versines[at] - versines[at - 1], versines[at + 1] - versines[at])
  max(step_out - step_in, step_in - step_out)
}

// Adds up how much the step between neighbors changes. It's 0 on a circle, and on an even
// transition.
pub fn roughness(versines: [Versine]) -> Int {
  claim result == range_list(0, versines.size).sum(at => kink_at(versines, at))

  var total = 0
  for at in 2..versines.size {
    invariant total == range_list(0, at - 1).sum(done => kink_at(versines, done))

    total += (versines[at - 2] - 2 * versines[at - 1] + versines[at]).abs()
  }

  total
}

// Whether this is within 1 mm of a station's 1-2-1 average. An end stands in for its missing
// neighbor.
spec fn is_average_at(versines: [Versine], at: Int, average: Int) -> Bool {
  own = versines.get(at) else return false
  -4
    <= (versines.get(at - 1) else own) + 2 * own + (versines.get(at + 1) else own) - 4 * average
    <= 4
}

// Each station gives a quarter of its lead to a lower neighbor, rounded to whole millimeters.
// That's the usual 1-2-1 average, except that rounding can't change the total.
pub fn averaged(versines: [Versine]) -> List<Versine> {
  claim result.size == versines.size and result.sum() == versines.sum()
  claim every at, average in result { is_average_at(versines, at, average) }

  var smoother = List<Versine>(), received = 0
  for at, versine in versines {
    invariant smoother.sum() + received == versines[..at].sum()
    invariant if at == versines.size { received == 0 }
    invariant if at == 0 { received == 0 }
    invariant if 0 < at < versines.size { received == quarter(versines[at - 1] - versines[at]) }
    invariant every done, average in smoother { is_average_at(versines, done, average) }

    given = if at + 1 < versines.size { quarter(versine - versines[at + 1]) } else { 0 }
    smoother.push(Versine(versine + received - given))
    received = given
  }

  smoother
}

// Halves are rounded toward 0, or a bump of 2 mm would turn into a dip.
fn quarter(lead: Int) -> Int { (lead + lead.sign()) / 4 }

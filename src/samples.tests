// Plans for the other tests to work on.
import ./plan { Plan }
import ./survey { Limit, Station, Versine, unlimited }

// Each station is named after its position, and is unlimited unless `limits` lists it.
pub fn plan_of(measured: [Versine], proposed: [Versine], limits: [(Size, Limit)] = []) -> Plan {
  var stations =
    List.filled_by(measured.size, at => Station { name: "{at}", measured: measured[at] })
  for (at, limit) in limits { stations[at].limit = limit }
  Plan.new(stations, copy proposed)
}

pub type SmallVersine = Int where -20 <= it <= 60

pub data Sample { measured: SmallVersine, proposed: SmallVersine, limit: Limit }

// A curve for a test to generate, with any proposal and any limits.
pub type Samples = List<Sample> where 1 <= it.size <= 12

pub fn plan_from(samples: Samples) -> Plan {
  plan_of(
    samples.map(sample => Versine(sample.measured)),
    samples.map(sample => Versine(sample.proposed)),
    List.filled_by(samples.size, at => (at, samples[at].limit)),
  )
}

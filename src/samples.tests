// Plans for the other tests to work on.
import ./plan { Plan }
import ./survey { Limit, Station, Versine, unlimited }

// Each station is named after its position, and is unlimited unless `limits` lists it.
pub fn plan_of(measured: [Versine], proposed: [Versine], limits: [(Size, Limit)] = []) -> Plan {
  var stations =
    List.filled_by(measured.size, at => Station { name: "{at}", measured: measured[at] })
  for (at, limit) in limits { stations[at].limit = limit }
  Plan.new(stations, copy proposed)
}

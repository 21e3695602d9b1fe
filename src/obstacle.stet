// Says why no plan for a survey could ever be accepted. Only its ranges can cause that.
import ./limit { Limit }
import ./plan { Plan }
import ./starting_plan
import ./survey { max_versine }

// The station to blame, and the reason in words.
pub data Obstacle { at: Size, reason: Text }

pub fn find(plan: Plan) -> Obstacle? {
  claim (result is not none) == plan.has_impossible_limits()

  if starting_plan.find(plan) is not none { return none }
  for at, station in plan.stations {
    why = why_unmeetable(station.limit, is_end: at == 0 or at == plan.size() - 1) else continue
    return Obstacle { at, reason: "no plan can meet \"{station.limit.text()}\", since {why}" }
  }

  first = plan.stations.find_where(station => not station.limit.allows(0))
  Obstacle {
    at: first else panic("the track could have been left alone"),
    reason: "meeting the ranges would take a versine past {max_versine} mm",
  }
}

// Why no plan can meet this limit, whatever the rest of the survey is.
fn why_unmeetable(limit: Limit, is_end: Bool) -> Text? {
  :range(_, range) = limit else return none
  if range.least == range.most and range.least % 2 == 1 { return "shifts are always even" }
  if is_end and range.least > 0 { return "an end station can't move" }
  none
}

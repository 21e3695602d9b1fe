// A surveyed curve with the versines that are proposed for it, and the rule for accepting them.
import ./limit { Bounds }
import ./survey { Station, Versine, max_stations, max_versine }
import ./worksheet { Difference, Row, first_sum_at, max_shift, second_sum_at }

pub type Plan { pub readonly stations: Frozen<List<Station>>, pub readonly proposed: List<Versine> }
  where 1 <= stations.size <= max_stations and proposed.size == stations.size

// A change would have made a versine too large, either way.
pub data OutOfRange {}

pub fn Plan.new(take stations: List<Station>, take proposed: List<Versine>) -> Plan {
  require 1 <= stations.size <= max_stations and proposed.size == stations.size
  claim result.stations.value == old stations and result.proposed == old proposed

  Plan { stations: Frozen.of(stations), proposed }
}

pub fn Plan.size(self) -> Size {
  claim result == @proposed.size

  @stations.size
}

pub fn Plan.measured(self) -> List<Versine> {
  claim result.size == @size() and every at, station in @stations { result[at] == station.measured }

  @stations.map(station => station.measured)
}

pub fn Plan.with_proposed(self, take proposed: List<Versine>) -> Plan {
  require proposed.size == @size()
  claim result.stations == @stations and result.proposed == proposed

  Plan { stations: @stations, proposed }
}

pub fn Plan.propose(edit self, at: Size, versine: Versine) {
  require at < @size()
  claim @stations == old @stations
  claim every other, now in @proposed {
    now == if other == at { versine } else { (old @proposed)[other] }
  }

  @proposed[at] = versine
}

pub fn Plan.move_millimeter(edit self, from: Size, to: Size) {
  require from < @size() and to < @size() and from != to
  claim @proposed.sum() == (old @proposed).sum()
  claim @stations == old @stations
  claim fails == ((old @proposed)[from] == -max_versine or (old @proposed)[to] == max_versine)
  claim if fails { @proposed == old @proposed }
  claim if succeeds {
    every at, now in @proposed {
      now - (old @proposed)[at] == if at == from { -1 } else if at == to { 1 } else { 0 }
    }
  }

  lowered = Versine.of(@proposed[from] - 1) else fail OutOfRange {}
  raised = Versine.of(@proposed[to] + 1) else fail OutOfRange {}
  @proposed[from] = lowered
  @proposed[to] = raised
}

pub fn Plan.differences(self) -> List<Difference> {
  claim result.size == @size()
  claim every at, difference in result { difference == @proposed[at] - @stations[at].measured }

  List.filled_by(@size(), at => Difference(@proposed[at] - @stations[at].measured))
}

pub fn Plan.rows(self) -> List<Row> {
  claim result.size == @stations.size
  claim every at, row in result { row.shift == @shift_by_hand(at) }
  claim every row in result { -max_shift <= row.shift <= max_shift }

  worksheet.work_out(@differences())
}

pub spec fn Plan.shift_by_hand(self, at: Int) -> Int { 2 * second_sum_at(@differences(), at) }

pub spec fn Plan.breaks_limit(self, at: Int) -> Bool {
  0 <= at < @size() and not @stations[at].limit.covers(@shift_by_hand(at))
}

// How a plan stands: where its two running sums end, and how many stations break their limits. The
// screen calls them all over their limits, even those that are short.
pub data Verdict { first_sum: Int, second_sum: Int, over_limit: Size }

pub fn Plan.verdict(self) -> Verdict {
  claim result.first_sum == first_sum_at(@differences(), @size() - 1)
  claim result.second_sum == second_sum_at(@differences(), @size() - 1)
  claim result.over_limit == range_list(0, @size()).count(at => @breaks_limit(at))
  claim (result.over_limit == 0)
    == every at, station in @stations { station.limit.covers(@shift_by_hand(at)) }

  rows = @rows()
  end = rows[rows.size - 1]
  var over_limit: Size = 0
  for at, row in rows {
    if not @stations[at].limit.allows(row.shift) { over_limit += 1 }
  }

  Verdict { first_sum: end.first_sum, second_sum: end.second_sum, over_limit }
}

pub fn Plan.is_accepted(self) -> Bool {
  claim result
    == (first_sum_at(@differences(), @size() - 1) == 0
      and second_sum_at(@differences(), @size() - 1) == 0
      and every at, station in @stations { station.limit.covers(@shift_by_hand(at)) })

  @verdict() == Verdict { first_sum: 0, second_sum: 0, over_limit: 0 }
}

// An accepted plan's shift at a station is within these. They're its limit's bounds, drawn in to
// even numbers since a shift is twice a sum, and to 0 at an end since a plan that closes moves
// neither.
pub fn Plan.shift_bounds(self, at: Size) -> Bounds {
  proved require at < @size()

  bounds = @stations[at].limit.bounds()
  reach = if at == 0 or at == @size() - 1 { 0 } else { max_shift }
  Bounds {
    lowest: 2 * max(bounds.lowest, -reach).ceil_div(2),
    highest: 2 * min(bounds.highest, reach).floor_div(2),
  }
}

pub spec fn Plan.has_a_range(self) -> Bool {
  any station in @stations { station.limit is :range(_, _) }
}

// Whether nothing that could be proposed for this survey would be accepted.
pub spec fn Plan.has_impossible_limits(self) -> Bool {
  every other: Plan {
    if other.stations == @stations { not other.is_accepted() }
  }
}

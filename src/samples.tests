// Plans for the other tests to work on.
import random
import ./by_hand
import ./limit { Limit, Range, RangeEnd, Side, unlimited }
import ./plan { Plan }
import ./survey { Station, Versine }
import ./survey_file

// Each station is named after its position, and is unlimited unless `limits` lists it.
pub fn plan_of(measured: [Versine], proposed: [Versine], limits: [(Size, Limit)] = []) -> Plan {
  var stations =
    List.filled_by(measured.size, at => Station { name: "{at}", measured: measured[at] })
  for (at, limit) in limits { stations[at].limit = limit }
  Plan.new(stations, copy proposed)
}

pub fn versines_of(numbers: [Int]) -> List<Versine> { numbers.map(number => Versine(number)) }

// A survey with no limits, whose proposal is the measured versines.
pub fn left_alone(measured: [Versine]) -> Plan { plan_of(measured, measured) }

// A kink at station 2, and a bridge at station 4.
pub fn kinked() -> Plan {
  plan_of([0, 4, 16, 4, 8, 0], [0, 4, 16, 4, 8, 0], [(4, :bridge)])
}

const practice_curve: Str = embed "../curves/practice.csv"

pub fn practice() -> Plan { survey_file.parse(practice_curve) }

// With no limits, a slip takes many rounds to spread over a long curve.
pub fn slipped(size: Size, at: Size, slip: Versine) -> Plan {
  var plan = left_alone(List.filled_by(size, station => Versine(min(10 * station, 50))))
  plan.propose(at, slip)
  plan
}

pub fn range(side: Side, least: RangeEnd, most: RangeEnd) -> Limit {
  :range(side, Range { least, most })
}

pub type SmallVersine = Int where -20 <= it <= 60

pub data Sample { measured: SmallVersine, proposed: SmallVersine, limit: Limit }

// A curve for a test to generate, with any proposal and any limits.
pub type Samples = List<Sample> where 1 <= it.size <= 12

pub fn plan_from(samples: Samples) -> Plan {
  plan_of(
    samples.map(sample => Versine(sample.measured)),
    samples.map(sample => Versine(sample.proposed)),
    List.filled_by(samples.size, at => (at, samples[at].limit)),
  )
}

// The same, without the ranges that would have the survey refused.
pub fn plan_that_opens(samples: Samples) -> Plan {
  plan = plan_from(samples)
  var stations = plan.stations.map(station => Station { ..station, limit: unlimited })
  for at, sample in samples {
    stations[at].limit = sample.limit
    if not by_hand.has_a_plan(stations) { stations[at].limit = unlimited }
  }

  Plan.new(stations, plan.proposed)
}

// The stations of a design's six marks, in order. Each transition gets at least one step.
pub fn marks_from(picks: [u8; 6], size: Size) -> [Int; 6] {
  at = picks.map(pick => pick % (size - 2)).sorted()
  [at[0], at[1], at[2] + 1, at[3] + 1, at[4] + 2, at[5] + 2]
}

pub type RealSize = Int where 30 <= it <= 200

// A curve as it's found on the ground: a circle between two transitions, with each versine up to
// 8 mm out. It has a bridge every 25 stations or so, and tight limits at about half of the rest.
// The proposal is the curve as it was designed, which seldom closes.
pub fn real_curve(size: Size, seed: u64) -> Plan {
  var rng = random.new(seed), measured = List<Versine>(), designed = List<Versine>()
  var limits = List<(Size, Limit)>()
  (circle, transition) = (30 + rng.below(120), 5 + rng.below(8))
  for at in 0..size {
    versine = circle * min(min(at, size - 1 - at), transition) / transition
    designed.push(Versine(versine))
    measured.push(Versine(versine + rng.below(17) - 8))
    limits.push(
      (
        at,
        match rng.below(25) {
          0 => :bridge
          1..=4 => :room(rng.below(8), none)
          5..=8 => :room(none, rng.below(8))
          9..=12 => :room(rng.below(12), rng.below(12))
          else => :room(50, 50)
        },
      )
    )
  }

  // Every curve has at least this bridge, which is three stations long.
  for at in size / 2..size / 2 + 3 { limits.push((at, :bridge)) }
  plan_of(measured, designed, limits)
}

// Such a curve, where up to four stations in a row have crept too close to a platform.
pub fn crept_curve(size: Size, seed: u64) -> Plan {
  curve = real_curve(size, seed)
  var rng = random.new(seed), stations = copy curve.stations.value
  (first, least) = (1 + rng.below(size - 5), 1 + rng.below(20))
  limit = range(Side.all[rng.below(2)], RangeEnd(least), RangeEnd(least + 1 + rng.below(30)))
  for at in first..=first + rng.below(4) { stations[at].limit = limit }
  Plan.new(stations, curve.proposed)
}

// An uneven curve with a design that's accepted, and may shift the track by most of a meter. It has
// no limits, a few or many, and each leaves the design little or no room.
pub fn settled_curve(size: Size, seed: u64) -> Plan {
  var rng = random.new(seed), limits = List<(Size, Limit)>()
  designed = real_curve(size, seed).proposed
  var measured = by_hand.numbers(designed)
  (drift, percent_limited) = (rng.below(9) - 4, [0, 0, 3, 30][rng.below(4)])
  for at in 1..size - 1 {
    offset = drift * min(at, size - 1 - at) + rng.below(9) - 4
    measured[at - 1] -= offset
    measured[at] += 2 * offset
    measured[at + 1] -= offset
    if rng.below(100) >= percent_limited { continue }
    (side, reach) = (if offset > 0 { Side.inward } else { Side.outward }, 2 * offset.abs())
    most = RangeEnd(reach + rng.below(4))
    kinds: List<Limit> = [:room(most, most), range(side, RangeEnd(reach), most)]
    limits.push((at, if offset == 0 { :bridge } else { kinds[rng.below(2)] }))
  }

  plan_of(versines_of(measured), designed, limits)
}

// Lays out a stretch of track as a straight, a transition, a circle, a transition and a straight.
import ./plan { OutOfRange, Plan }
import ./survey { Versine, max_stations, max_versine }

// The stations at a stretch's two ends, and at the four corners between them.
pub data Layout { start: Size, one: Size, two: Size, three: Size, four: Size, end: Size }
  where start <= one < two <= three < four <= end

pub data Design { circle: Versine, plan: Plan }

// A versine that's only being tried. It may be just out of range, to show that the best one is.
type Trial = Int where -max_versine - 1 <= it <= max_versine + 1

// Whether the versines at a stretch's two ends, and all those outside it, are as they were.
pub spec fn changes_only_between(before: Plan, after: Plan, start: Int, end: Int) -> Bool {
  after.stations == before.stations and every at, now in after.proposed {
    if at <= start or at >= end { now == before.proposed[at] }
  }
}

pub fn lay_out(plan: Plan, layout: Layout) -> Design {
  require layout.end < plan.size()
  claim if succeeds { result.plan.proposed.sum() == plan.measured().sum() }
  claim if succeeds {
    changes_only_between(plan, result.plan, layout.start, layout.end)
  }

  claim if succeeds { result.circle == nearest_circle(plan, layout) }

  // Only a design that reaches the largest versine can be refused.
  claim if fails {
    nearest_circle(plan, layout).abs() >= max_versine
      or plan.proposed[layout.start].abs() == max_versine
      or plan.proposed[layout.end].abs() == max_versine
  }

  circle = Versine.of(nearest_circle(plan, layout)) else fail OutOfRange {}
  missing = shortfall(plan, layout, circle)
  first = layout.one + 1 + (layout.room() - missing.abs()) / 2
  versines = with_run(outline(plan, layout, circle), first, missing)
  Design { circle, plan: plan.with_proposed(versines) }
}

// How many stations lie between corners 1 and 4.
fn Layout.room(self) -> Int { @four - @one - 1 }

// A larger circle always gives a larger total, so the nearest is the first that leaves nothing
// missing, or the one before it.
fn nearest_circle(plan: Plan, layout: Layout) -> Trial {
  require layout.end < plan.size()

  // There's always room between corners 1 and 4 for the run that puts the total right.
  claim if result.abs() <= max_versine { shortfall(plan, layout, result).abs() <= layout.room() }

  too_small = (2 * max_versine + 1).partition_point(rank => {
    shortfall(plan, layout, Trial(rank - max_versine)) > 0
  })

  (below, above) = (Trial(too_small - max_versine - 1), Trial(too_small - max_versine))
  (under, over) = (shortfall(plan, layout, below).abs(), shortfall(plan, layout, above).abs())
  proof one_more_millimeter(plan, layout, below, above)
  if under < over or (under == over and below.abs() < above.abs()) { below } else { above }
}

// No other circle brings the total nearer, and one that does as well is farther from 0.
pub proof fn the_circle_is_the_best(plan: Plan, layout: Layout, other: Trial) {
  require layout.end < plan.size()

  spec best = nearest_circle(plan, layout)
  spec lead = shortfall(plan, layout, other).abs() - shortfall(plan, layout, best).abs()
  claim if other != best { lead > 0 or (lead == 0 and best.abs() < other.abs()) }

  if other < best {
    a_larger_circle_lacks_less(plan, layout, other, Trial(best - 1))
    one_more_millimeter(plan, layout, Trial(best - 1), best)
  }

  if other > best {
    a_larger_circle_lacks_less(plan, layout, Trial(best + 1), other)
    one_more_millimeter(plan, layout, best, Trial(best + 1))
  }
}

proof fn a_larger_circle_lacks_less(plan: Plan, layout: Layout, smaller: Trial, larger: Trial) {
  require layout.end < plan.size() and smaller <= larger
  decreases larger - smaller
  claim shortfall(plan, layout, smaller) - shortfall(plan, layout, larger) >= larger - smaller

  if smaller < larger {
    a_larger_circle_lacks_less(plan, layout, smaller, Trial(larger - 1))
    one_more_millimeter(plan, layout, Trial(larger - 1), larger)
  }
}

// A circle that's 1 mm larger raises its own stations by 1 mm, and a transition's by 0 or 1.
proof fn one_more_millimeter(plan: Plan, layout: Layout, below: Trial, above: Trial) {
  require layout.end < plan.size() and above == below + 1
  claim 1 <= shortfall(plan, layout, below) - shortfall(plan, layout, above) <= layout.room()

  (lower, higher) = (outline(plan, layout, below), outline(plan, layout, above))
  prove every at in 0..plan.size() { 0 <= higher[at] - lower[at] <= 1 } by {
    if layout.one < at < layout.two {
      a_transition_follows_its_circle(
        plan.proposed[layout.start],
        below,
        above,
        at - layout.one,
        layout.two - layout.one,
      )
    }

    if layout.three < at < layout.four {
      a_transition_follows_its_circle(
        plan.proposed[layout.end],
        below,
        above,
        layout.four - at,
        layout.four - layout.three,
      )
    }
  }

  rises_add_up(lower, higher, layout, plan.size())
}

proof fn a_transition_follows_its_circle(
  straight: Versine,
  below: Trial,
  above: Trial,
  along: Int,
  length: Int,
) {
  require 0 < along < length < max_stations and above == below + 1
  claim 0
    <= transition(straight, above, along, length) - transition(straight, below, along, length)
    <= 1
}

proof fn rises_add_up(lower: [Trial], higher: [Trial], layout: Layout, done: Size) {
  require done <= lower.size == higher.size and layout.end < lower.size
  require higher[layout.two] == lower[layout.two] + 1
  require every at in 0..lower.size {
    0 <= higher[at] - lower[at] <= if layout.one < at < layout.four { 1 } else { 0 }
  }

  spec rise = higher[..done].sum() - lower[..done].sum()
  claim rise >= if done > layout.two { 1 } else { 0 }
  claim rise <= max(min(done, layout.four) - layout.one - 1, 0)

  if done > 0 { rises_add_up(lower, higher, layout, done - 1) }
}

// What the whole survey's total would lack with this circle. It's negative if there's too much.
fn shortfall(plan: Plan, layout: Layout, circle: Trial) -> Int {
  require layout.end < plan.size()

  plan.measured().sum() - outline(plan, layout, circle).sum()
}

// The whole survey's versines with this circle, before their total is put right.
fn outline(plan: Plan, layout: Layout, circle: Trial) -> List<Trial> {
  require layout.end < plan.size()

  Layout { start, one, two, three, four, end } = layout
  (before, after) = (plan.proposed[start], plan.proposed[end])
  List.filled_by(plan.size(), at => {
    if at < start or at > end { return Trial(plan.proposed[at]) }
    if at <= one { return Trial(before) }
    if at < two { return transition(before, circle, at - one, two - one) }
    if at <= three { return circle }
    if at < four { return transition(after, circle, four - at, four - three) }
    Trial(after)
  })
}

// The versine that's `along` stations from the straight. The whole of it is rounded, and not its
// rise, since that decides which way a half goes.
fn transition(straight: Versine, circle: Trial, along: Int, length: Int) -> Trial {
  require 0 < along < length < max_stations
  claim straight <= result <= circle or circle <= result <= straight

  scaled = straight * (length - along) + circle * along
  Trial(scaled.sign() * ((2 * scaled.abs() + length - 1) / (2 * length)))
}

// Adds what's missing, or removes what's extra, 1 mm a station from `first` on.
fn with_run(versines: [Trial], first: Int, missing: Int) -> List<Versine> {
  require 0 <= first <= versines.size - missing.abs()
  claim if succeeds {
    result.size == versines.size and result.sum() == versines.sum() + missing
  }

  claim if succeeds {
    every at, now in result {
      if at < first or at >= first + missing.abs() { now == versines[at] }
    }
  }

  var corrected = List<Versine>()
  for at, versine in versines {
    invariant corrected.sum() - versines[..at].sum()
      == missing.sign() * min(max(at - first, 0), missing.abs())

    added = if first <= at < first + missing.abs() { missing.sign() } else { 0 }
    corrected.push(Versine.of(versine + added) else fail OutOfRange {})
  }

  corrected
}

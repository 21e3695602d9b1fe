// Lays out a stretch of track as a straight, a transition, a circle, a transition and a straight.
import ./plan { OutOfRange, Plan }
import ./survey { Versine, max_versine }

// The stations at a stretch's two ends, and at the four corners between them.
pub data Layout { start: Size, one: Size, two: Size, three: Size, four: Size, end: Size }
  where start <= one < two <= three < four <= end

pub data Design { circle: Versine, plan: Plan }

// A versine that's only being tried. It may be just out of range, to show that the best one is.
type Trial = Int where -max_versine - 1 <= it <= max_versine + 1

pub fn lay_out(plan: Plan, layout: Layout) -> Design {
  require layout.end < plan.size()

  circle = Versine.of(nearest_circle(plan, layout)) else fail OutOfRange {}
  missing = shortfall(plan, layout, circle)
  first = layout.one + 1 + (layout.room() - missing.abs()) / 2
  versines = with_run(outline(plan, layout, circle), first, missing)
  Design { circle, plan: plan.with_proposed(versines) }
}

// How many stations lie between corners 1 and 4.
fn Layout.room(self) -> Int { @four - @one - 1 }

// A larger circle always gives a larger total, so the nearest is the first that leaves nothing
// missing, or the one before it.
fn nearest_circle(plan: Plan, layout: Layout) -> Trial {
  require layout.end < plan.size()

  too_small = (2 * max_versine + 1).partition_point(rank => {
    shortfall(plan, layout, Trial(rank - max_versine)) > 0
  })

  (below, above) = (Trial(too_small - max_versine - 1), Trial(too_small - max_versine))
  (under, over) = (shortfall(plan, layout, below).abs(), shortfall(plan, layout, above).abs())
  if under < over or (under == over and below.abs() < above.abs()) { below } else { above }
}

// What the whole survey's total would lack with this circle. It's negative if there's too much.
fn shortfall(plan: Plan, layout: Layout, circle: Trial) -> Int {
  require layout.end < plan.size()

  plan.measured().sum() - outline(plan, layout, circle).sum()
}

// The whole survey's versines with this circle, before their total is put right.
fn outline(plan: Plan, layout: Layout, circle: Trial) -> List<Trial> {
  require layout.end < plan.size()

  Layout { start, one, two, three, four, end } = layout
  (before, after) = (plan.proposed[start], plan.proposed[end])
  List.filled_by(plan.size(), at => {
    if at < start or at > end { return Trial(plan.proposed[at]) }
    if at <= one { return Trial(before) }
    if at < two { return transition(before, circle, at - one, two - one) }
    if at <= three { return circle }
    if at < four { return transition(after, circle, four - at, four - three) }
    Trial(after)
  })
}

// The versine that's `along` stations from the straight. The whole of it is rounded, and not its
// rise, since that decides which way a half goes.
fn transition(straight: Versine, circle: Trial, along: Int, length: Int) -> Trial {
  require 0 < along < length

  scaled = straight * (length - along) + circle * along
  Trial(scaled.sign() * ((2 * scaled.abs() + length - 1) / (2 * length)))
}

// Adds what's missing, or removes what's extra, 1 mm a station from `first` on.
fn with_run(versines: [Trial], first: Int, missing: Int) -> List<Versine> {
  var corrected = List<Versine>()
  for at, versine in versines {
    added = if first <= at < first + missing.abs() { missing.sign() } else { 0 }
    corrected.push(Versine.of(versine + added) else fail OutOfRange {})
  }

  corrected
}

// The lowest and the highest of some versines. A suggested plan keeps between those that were
// measured or proposed if it can, so that it doesn't close a curve by bending its ends the wrong
// way.
import ./survey { Versine }

pub data Span { lowest: Versine, highest: Versine }

pub fn Span.new(versines: [Versine]) -> Span {
  proved require not versines.is_empty()
  claim every versine in versines { result.lowest <= versine <= result.highest }
  claim never panics

  var lowest = versines[0], highest = versines[0]
  for versine in versines {
    (lowest, highest) = (min(lowest, versine), max(highest, versine))
  }

  Span { lowest, highest }
}

pub fn Span.has(self, versine: Int) -> Bool { @lowest <= versine <= @highest }

pub fn Span.takes_in(self, other: Span) -> Bool { @has(other.lowest) and @has(other.highest) }

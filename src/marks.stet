// The six marks that the trainee puts at stations, and the design that they give.
import ./design { Design, Layout, changes_only_between, lay_out }
import ./plan { OutOfRange, Plan }
import ./smoothing { roughness }
import ./survey { Versine, max_versine }

// A mark's symbol is also its key.
pub table Mark | symbol: Char {
  start        | '['
  one          | '1'
  two          | '2'
  three        | '3'
  four         | '4'
  end          | ']'
}

pub type Marks { stations: [Size?; 6] }

pub type Refusal = unplaced(List<Mark>) | out_of_order | too_large

// The stretch is the whole survey, and no corner is placed.
pub fn Marks.new(plan: Plan) -> Marks {
  Marks { stations: [0, none, none, none, none, plan.size() - 1] }
}

pub fn Marks.station(self, mark: Mark) -> Size? { @stations[Int(mark)] }

pub fn Marks.place(edit self, mark: Mark, at: Size) {
  claim every other: Mark {
    @station(other) == if other == mark { some(at) } else { (old self).station(other) }
  }

  @stations[Int(mark)] = at
}

pub fn Marks.symbols_at(self, at: Size) -> Text {
  Mark.all.filter(mark => @station(mark) == at).map(mark => "{mark.symbol}").join("")
}

// The most marks that any one station has.
pub fn Marks.most_shared(self) -> Size {
  @stations.filter_map(station => @symbols_at(try station).size).max() else 0
}

pub spec fn Marks.enclose_changes(self, before: Plan, after: Plan) -> Bool {
  @station(:start) is some(start)
    and @station(:end) is some(end)
    and changes_only_between(before, after, start, end)
}

pub fn Marks.design(self, plan: Plan) -> Design {
  claim if succeeds { result.plan.proposed.sum() == plan.measured().sum() }
  claim if succeeds { @enclose_changes(plan, result.plan) }

  [some(start), some(one), some(two), some(three), some(four), some(end)] =
    @stations else fail Refusal.unplaced(Mark.all.filter(mark => @station(mark) is none))
  if not (start <= one < two <= three < four <= end) { fail Refusal.out_of_order }

  lay_out(plan, Layout { start, one, two, three, four, end }) catch OutOfRange(_) {
    fail Refusal.too_large
  }
}

// Says how the design would stand, or why there's none.
pub fn Marks.describe(self, plan: Plan) -> Text {
  design = @design(plan) catch refusal { return refusal.describe() }
  summary(design.circle, design.plan)
}

pub fn summary(circle: Versine, plan: Plan) -> Text {
  verdict = plan.verdict()
  how_rough = roughness(plan.proposed, plan.measured())
  "Next: a circle of {circle} mm, with Sum 2 ending at {verdict.second_sum}, {over_limits(verdict.over_limit)}, and roughness {how_rough}."
}

fn over_limits(count: Size) -> Text {
  match count {
    0 => "no station over its limit"
    1 => "1 station over its limit"
    else => "{count} stations over their limits"
  }
}

fn Refusal.describe(self) -> Text {
  match self {
    :unplaced([corner]) =>
      "Corner {corner.symbol} is unplaced. Choose its station, and press {corner.symbol}."
    :unplaced(corners) => {
      names = corners.map(corner => "{corner.symbol}")
      last = names.size - 1
      "Corners {names[..last].join(", ")} and {names[last]} are unplaced. Choose a station for each, and press its number."
    }
    :out_of_order => "The marks are out of order. They have to run [ ≤ 1 < 2 ≤ 3 < 4 ≤ ]."
    :too_large => "With these marks, a versine would pass {max_versine} mm."
  }
}

// A plan's worksheet as columns of numbers, and its verdict in words.
import unicode
import ./limit { Fit }
import ./plan { Plan, Verdict }
import ./smoothing { roughness, roughness_by_hand }
import ./worksheet { Row, first_sum_at, second_sum_at }

pub table Column | title: Str {
  measured       | "Meas"
  proposed       | "Prop"
  difference     | "Diff"
  first_sum      | "Sum 1"
  second_sum     | "Sum 2"
  shift          | "Shift"
}

pub type Sheet { pub readonly plan: Plan, rows: List<Row> }
  claim @rows == @plan.rows()

pub fn Sheet.new(plan: Plan) -> Sheet {
  claim result.plan == plan

  Sheet { plan, rows: plan.rows() }
}

pub fn Sheet.cell(self, column: Column, at: Size) -> Int {
  claim result == match column {
    :measured => @plan.stations[at].measured
    :proposed => @plan.proposed[at]
    :difference => @plan.proposed[at] - @plan.stations[at].measured
    :first_sum => first_sum_at(@plan.differences(), at)
    :second_sum => second_sum_at(@plan.differences(), at)
    :shift => @plan.shift_by_hand(at)
  }

  match column {
    :measured => @plan.stations[at].measured
    :proposed => @plan.proposed[at]
    :difference => @rows[at].difference
    :first_sum => @rows[at].first_sum
    :second_sum => @rows[at].second_sum
    :shift => @rows[at].shift
  }
}

pub fn Sheet.column(self, column: Column) -> List<Int> {
  List.filled_by(@plan.size(), at => @cell(column, at))
}

pub fn Sheet.fit(self, at: Size) -> Fit {
  claim (result is not :within) == @plan.breaks_limit(at)

  @plan.stations[at].limit.fit(@rows[at].shift)
}

// One of the three conditions for accepting a plan.
pub data Check { is_met: Bool, text: Text }

pub fn checks(verdict: Verdict) -> List<Check> {
  claim result.map(check => check.is_met)
    == [verdict.first_sum == 0, verdict.second_sum == 0, verdict.over_limit == 0]

  limits = if verdict.over_limit == 0 {
    Check { is_met: true, text: "✓ Every shift is within its limit" }
  } else {
    Check {
      is_met: false,
      text: "✗ Over the limit at {verdict.over_limit.with_noun("station", "stations")}",
    }
  }

  [
    closure_check(:first_sum, verdict.first_sum),
    closure_check(:second_sum, verdict.second_sum),
    limits,
  ]
}

fn closure_check(column: Column, end: Int) -> Check {
  if end == 0 {
    return Check { is_met: true, text: "✓ {column.title} closes at 0" }
  }

  Check { is_met: false, text: "✗ {column.title} ends at {end}" }
}

pub fn outcome(plan: Plan) -> Text {
  claim (result == "NOT ACCEPTED") == not plan.is_accepted()
  claim (result == "ACCEPTED")
    == (plan.is_accepted()
      and roughness_by_hand(plan.proposed, plan.measured())
        < roughness_by_hand(plan.measured(), plan.measured()))
  claim result is "NOT ACCEPTED" | "ACCEPTED" | "ACCEPTED, but no smoother"

  // Leaving the track alone is never praised.
  claim if plan.proposed == plan.measured() { result != "ACCEPTED" }

  if not plan.is_accepted() { return "NOT ACCEPTED" }
  measured = plan.measured()
  is_smoother = roughness(plan.proposed, measured) < roughness(measured, measured)
  if is_smoother { "ACCEPTED" } else { "ACCEPTED, but no smoother" }
}

// The whole worksheet as plain text.
pub fn Sheet.report(self) -> Text {
  var lines = List<List<Text>>()
  lines.push(["Station"] + Column.all.map(column => "{column.title}") + ["Limit"])
  for at, station in @plan.stations {
    limit = station.limit.text() + fault_label(@fit(at))
    lines.push([station.name] + Column.all.map(column => "{@cell(column, at)}") + [limit])
  }

  grid = unicode.format_table(lines, List.filled(1 + Column.all.size, unicode.Align.right))
  conditions = checks(@plan.verdict()).map(check => check.text).join("\n")
  "{grid}\n{conditions}\n{outcome(@plan)}"
}

table fault_label(fit: Fit) -> Str {
  :within => ""
  :short  => " (short)"
  :over   => " (over)"
}

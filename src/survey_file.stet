// Reads a survey from CSV, with a row for each station. README.md describes the columns.
import csv
import unicode
import ./limit { parse_limit }
import ./obstacle
import ./plan { Plan }
import ./survey { Station, Versine, max_stations, max_versine, parse_versine }

const columns: List<Text> = ["station", "versine", "limit", "proposed"]

pub data Invalid { line: Size, reason: Text }

// Without a `proposed` column, the plan starts out by leaving the track alone.
pub fn parse(text: Str) -> Plan {
  // Every survey that opens has a plan that would be accepted.
  claim if succeeds { not result.has_impossible_limits() }

  read_plan(text) catch csv.ParseError(e) {
    fail Invalid { line: e.line, reason: "{e.kind.message()}" }
  }
}

fn read_plan(text: Str) -> Plan {
  claim if succeeds { not result.has_impossible_limits() }

  var reader = csv.named_reader(text, ',')
  reader.rename_columns(name => name.trim().lower_ascii())
  if not reader.names.has("versine") { fail invalid(reader, "there's no column named versine") }

  // If a misspelled `limit` were ignored, a plan could move a bridge.
  if reader.names.first_where(name => not columns.has(name)) is some(unknown) {
    fail invalid(reader, "the column \"{unknown}\" isn't one of {columns.join(", ")}")
  }

  var stations = List<Station>(), proposed = List<Versine>(), last_row = reader.row_number
  var lines = List<Size>()
  while reader.next() {
    // The reader skips blank lines, but in a file of one column that's a station with no versine.
    skipped = reader.row_number - last_row - 1
    if skipped > 0 and reader.names.size == 1 {
      fail Invalid { line: reader.line - skipped, reason: "a station has no versine" }
    }

    last_row = reader.row_number
    if stations.size == max_stations {
      fail invalid(reader, "there are more than {max_stations.with_commas()} stations")
    }

    station = read_station(reader, stations.size)
    has_proposal = not cell(reader, "proposed").is_empty()
    proposed.push(if has_proposal { read_versine(reader, "proposed") } else { station.measured })
    stations.push(station)
    lines.push(reader.line)
  }

  if stations.is_empty() { fail invalid(reader, "there are no stations") }
  plan = Plan.new(stations, proposed)
  if obstacle.find(plan) is some(found) {
    fail Invalid { line: lines[found.at], reason: found.reason }
  }

  plan
}

fn invalid(reader: csv.Reader, reason: Str) -> Invalid { Invalid { line: reader.line, reason } }

// A column that's left out reads as blank.
fn cell(reader: csv.Reader, column: Str) -> Text { unicode.trim(reader.get(column) else "") }

fn read_station(reader: csv.Reader, position: Size) -> Station {
  name = unicode.words(cell(reader, "station")).join(" ")
  limit = parse_limit(cell(reader, "limit").lower_ascii()) else fail invalid(
    reader,
    `expected a limit such as "50", "in 10 out 40", "out 10 to 30" or "bridge"`,
  )

  Station {
    name: if name.is_empty() { "{position}" } else { name },
    measured: read_versine(reader, "versine"),
    limit,
  }
}

fn read_versine(reader: csv.Reader, column: Str) -> Versine {
  parse_versine(cell(reader, column)) else fail invalid(
    reader,
    "{column} must be whole millimeters, from -{max_versine} to {max_versine}",
  )
}

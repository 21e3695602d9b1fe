import ./by_hand
import ./limit { Side }
import ./samples { RealSize, range, real_curve }

fn refusal(text: Str) -> Text {
  _ = parse(text) catch e { return "{e.line}: {e.reason}" }
  "accepted"
}

test "a column of versines is enough" {
  plan = parse("versine\n0\n-7\n")
  expect plan.stations.value
    == [Station { name: "0", measured: 0 }, Station { name: "1", measured: -7 }]
  expect plan.proposed == [0, -7]
}

test "a spreadsheet's export is read, whatever its order, case and spacing" {
  plan =
    parse("\u{feff}Limit, Versine,Station,Proposed\r\nBridge, 4 ,A,\r\nout 9 in 2,5,\"B, 2\",6\r\n")
  expect plan.stations[0] == Station { name: "A", measured: 4, limit: :bridge }
  expect plan.stations[1] == Station { name: "B, 2", measured: 5, limit: :room(2, 9) }
  expect plan.proposed == [4, 6]
}

test "a real curve reads back with every station and limit" (size: RealSize, seed: u64) {
  plan = real_curve(size, seed)
  var text = "station,versine,limit,proposed\n"
  for at, station in plan.stations {
    text += "{station.name},{station.measured},{station.limit.text()},{plan.proposed[at]}\n"
  }

  expect parse(text) == plan
}

test "a bad versine is refused, with its line" {
  expect refusal("versine,limit\n1,\n{each("", "1.5", "x", "10000", "-10000")},\n")
    == "3: versine must be whole millimeters, from -9999 to 9999"
  expect refusal("versine,proposed\n1,x").starts_with("2: proposed must be")
}

test "a gap in a lone column of versines is refused, and doesn't drop a station" {
  expect refusal(each("versine\n1\n\n2\n", "versine\r\n1\r\n\r\n\r\n2", "\nversine\n\n2"))
    == "3: a station has no versine"
}

test "a blank line that can't be a station is skipped" {
  plan = parse(each("\n\nversine\n1\n2\n\n\n", "versine,limit\n\n1,\n\n2,\n"))
  expect plan.measured() == [1, 2]
}

test "a second limit column can't hide a bridge" {
  expect refusal("versine,limit,{each("limit", " Limit")}\n1,,bridge")
    == "1: two columns have the same name"
}

test "a limit that can't be understood is never taken for no limit" {
  limit = each("brige", "-5", "in", "in x", "out -1", "in 1 in 2", "in 1 out x", "5 5")
  expect refusal("versine,limit\n1,{limit}").starts_with("2: expected a limit")
  expect refusal("versine,limits\n1,bridge").starts_with(`1: the column "limits" isn't one of`)
  expect refusal("versine\n1,bridge").starts_with("2: ")
}

test "a word that stands where in or out should is refused" {
  limit = each("out 1 im 2", "out 1 out 2", "in 1 put 2", "on 1 out 2", "put 1 in 2", "up 1")
  expect refusal("versine,limit\n1,{limit}").starts_with("2: expected a limit")
}

test "each way to write a limit is read from a file" {
  plan = parse("versine,limit\n0,\n0,50\n0,in 10\n0,OUT  40\n0,in 10 out 40\n0,out 40 in 10\n0,0")
  expect plan.stations.map(station => station.limit) == [
    :room(none, none),
    :room(50, 50),
    :room(10, none),
    :room(none, 40),
    :room(10, 40),
    :room(10, 40),
    :room(0, 0),
  ]
}

test "a range is read whatever its case and spacing, with any ends from 0 to 999" {
  plan = parse("versine,limit\n0,in 0 to 999\n0,OUT  10 To 30\n0,in 998 to 999\n0,out 0 to 0")
  expect plan.stations.map(station => station.limit) == [
    range(:inward, 0, 999),
    range(:outward, 10, 30),
    range(:inward, 998, 999),
    range(:outward, 0, 0),
  ]
  expect parse_limit("in 999 to 999") == range(:inward, 999, 999)
}

test "the first range that can't be met is named, at its line in the file" {
  rows = "\"A\nB\",9999,\n\nC,9999,out 2 to 4\nD,9999,in 7 to 7\nE,9999,in 2 to 4"
  expect refusal("station,versine,limit\n{rows}")
    == `6: no plan can meet "in 7 to 7", since shifts are always even`
}

test "if a versine would pass 9999, the line is that of the first range that forces a shift" {
  expect refusal("versine,limit\n9999,\n9999,out 0 to 9\n9999,out 2 to 4\n9999,out 2 to 4\n9999,")
    == "4: meeting the ranges would take a versine past 9999 mm"
}

test "the longest survey of ranges is refused at its last station" {
  ranges = "44,out 998 to 999\n57,in 998 to 999\n".repeat(999)
  expect refusal("versine,limit\n0,\n{ranges}0,in 2 to 4\n")
    == `2001: no plan can meet "in 2 to 4", since an end station can't move`
}

type Few = Int where 0 <= it <= 3
type NarrowRanges = List<(Side, Few, Few)?> where 1 <= it.size <= 6

test "a survey is refused just when no plan meets its ranges, and names the first" (
  ranges: NarrowRanges,
) {
  var text = "versine,limit\n", expected = "accepted"
  var stations = List.filled(ranges.size, Station { name: "", measured: 0 })
  for at, drawn in ranges {
    if drawn is some((side, least, more)) { stations[at].limit = range(side, least, least + more) }
    text += "0,{stations[at].limit.text()}\n"
    if expected == "accepted" and not by_hand.has_a_plan(stations) {
      expected = "{at + 2}: no plan can meet"
    }
  }

  expect refusal(text).starts_with(expected)
}

test "a range is the whole of its cell" {
  limit =
    each("out 10 to 30 in 5", "in 1 to 2 out 1 to 2", "up 1 to 2", "in 1 or 2", "in 1 to 2 to 3")
  expect refusal("versine,limit\n1,{limit}").starts_with("2: expected a limit")
}

test "a file with no survey in it is refused" {
  expect refusal(each("", "1\n2\n")) == "1: there's no column named versine"
  expect refusal("versine\n").ends_with("there are no stations")
}

test "no text makes the reader panic" (rows: Text) {
  _ = refusal(rows)
  _ = refusal("versine,limit\n{rows}")
}

test "a survey that's too long is refused at the line of its 2,001st station" {
  expect parse("versine\n" + "0\n".repeat(2000) + "\n").size() == 2000
  expect refusal("versine\n" + "0\n".repeat(each(2001, 1_000_001)))
    == "2002: there are more than 2,000 stations"
  expect refusal("versine,limit\n" + "0,\n\n".repeat(2001))
    == "4002: there are more than 2,000 stations"
}

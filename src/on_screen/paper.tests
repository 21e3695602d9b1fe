// Compares the screen with what the trainee would work out on paper. Its numbers come from by_hand,
// and never from the program's code, so that one slip can't change both.
import ../by_hand
import ../samples { Samples, SmallVersine, marks_from, plan_of, plan_that_opens, versines_of }
import ../survey
import ./lesson { Lesson, corners, end, escape, go_to, screen_after, top_lines }

fn top_lines_by_hand(stations: [survey.Station], proposed: [Int]) -> Text {
  measured = by_hand.measured_at(stations)
  (before, after) = (by_hand.roughness(measured, measured), by_hand.roughness(measured, proposed))
  if not by_hand.work(stations, proposed).is_accepted() {
    return top_lines("NOT ACCEPTED", before, after)
  }

  top_lines(if after < before { "ACCEPTED" } else { "ACCEPTED, but no smoother" }, before, after)
}

fn check_line_for(working: by_hand.Working) -> Text {
  var line = ""
  for (name, sums) in [("Sum 1", working.first_sums), ("Sum 2", working.second_sums)] {
    last = sums[sums.size - 1]
    line += if last == 0 { "✓ {name} closes at 0 " } else { "✗ {name} ends at {last} " }
  }

  line + match working.is_over.count(is_over => is_over) {
    0 => "✓ Every shift is within its limit"
    1 => "✗ Over the limit at 1 station"
    count => "✗ Over the limit at {count} stations"
  }
}

// What the trainee would have on paper.
type Paper {
  stations: List<survey.Station>,
  proposed: List<Int>,
  moved: List<Int>,
  earlier: List<List<Int>> = [],
  last_move: (Size, Size)? = none,
}

fn Paper.after_move(self, from: Size, to: Size) -> List<Int> {
  var after = copy @proposed
  after[from] -= 1
  after[to] += 1
  after
}

fn Paper.movement(self, after: [Int]) -> List<Int> {
  (was, now) = (by_hand.work(@stations, @proposed), by_hand.work(@stations, after))
  List.filled_by(after.size, at => now.shifts[at] - was.shifts[at])
}

fn Paper.write(edit self, take after: List<Int>) {
  if after != @proposed { @earlier.push(@proposed) }
  (@moved, @proposed) = (@movement(after), after)
}

// `next` is the proposal that's being previewed, if there is one. While she's designing, `marked`
// has the stations of her marks.
fn Paper.expect_on(self, screen: Str, next: List<Int>?, marked: [Int] = []) {
  working = by_hand.work(@stations, @proposed)
  (title, moved) = if next is some(after) { ("Next", @movement(after)) } else { ("Moved", @moved) }
  lines = screen.lines()
  top = lines.find_where(line => line.contains(" Shift {title} Limit ")) else panic("no {title}")
  for at, station in @stations {
    cells: List<Text> = [
      List
        .filled_by(marked.size, mark => if marked[mark] == at {
          "[1234]"[mark..mark + 1]
        } else {
          ""
        })
        .join(""),
      "{at} {station.measured} {@proposed[at]} {working.differences[at]}",
      "{working.first_sums[at]} {working.second_sums[at]} {working.shifts[at]}",
      if moved[at] > 0 { "+{moved[at]}" } else if moved[at] < 0 { "{moved[at]}" } else { "" },
      if working.is_over[at] { "✗" } else { "" },
      station.limit.text(),
    ]
    (row, bar) = lines[top + 1 + at].cut_last(' ')
    expect (bar else "").contains("│")
    expect row == cells.filter(cell => not cell.is_empty()).join(" ")
  }

  measured = by_hand.measured_at(@stations).sum()
  expect lines.has("Total {measured} {@proposed.sum()} {@proposed.sum() - measured}")
  expect lines.has(check_line_for(working))
  expect screen.starts_with(top_lines_by_hand(@stations, @proposed))
}

// Checks the screen that previews a design, and then writes the design down, if it's in range.
fn Paper.design(edit self, marked: [Int], screen: Str) {
  measured = by_hand.measured_at(@stations)
  (circle, after) = by_hand.design(measured, @proposed, marked)
  if (after + [circle]).any(versine => versine.abs() > 9999) {
    expect screen.lines().has("With these marks, a versine would pass 9999 mm.")
    return @expect_on(screen, none, marked)
  }

  working = by_hand.work(@stations, after)
  over = match working.is_over.count(is_over => is_over) {
    0 => "no station over its limit"
    1 => "1 station over its limit"
    count => "{count} stations over their limits"
  }

  (sum, roughness) = (working.second_sums[after.size - 1], by_hand.roughness(measured, after))
  expect screen.lines().has(
    "Next: a circle of {circle} mm, with Sum 2 ending at {sum}, {over}, and roughness {roughness}."
  )
  @expect_on(screen, after, marked)
  @write(after)
}

// A station is a position, taken modulo the number of stations.
type Action =
  | move(from: u8, to: u8)
  | enter(at: u8, versine: SmallVersine)
  | design(picks: [u8; 6])
  | repeat
  | reset
  | undo

type Actions = List<Action> where it.size <= 12

test "every number on the screen is what she'd get by hand" (samples: Samples, actions: Actions) {
  size = samples.size
  var lesson = Lesson(plan_that_opens(samples), columns: 160, rows: 30)
  var paper = Paper {
    stations: lesson.app.plan.stations.value,
    proposed: samples.map(sample => Int(sample.proposed)),
    moved: List.filled(size, 0),
  }

  for action in actions {
    keys = match action {
      :move(giver, taker) => {
        (from, to) = (giver % size, taker % size)
        screen = lesson.press("{go_to(from)} {go_to(to)}")
        if from != to {
          paper.expect_on(screen, paper.after_move(from, to))
          paper.write(paper.after_move(from, to))
          paper.last_move = (Size(from), Size(to))
        }

        " "
      }
      :enter(at, versine) => {
        var after = copy paper.proposed
        after[at % size] = versine
        paper.expect_on(lesson.press("{go_to(at % size)}{versine}"), after)
        paper.write(after)
        "\r"
      }
      :design(_) if size < 3 => "d1{end}234\r{escape}"  // There's no room for the corners.
      :design(picks) => {
        stations = marks_from(picks, size)
        [start, one, two, three, four, last] = stations
        marking = "d{go_to(start)}[{go_to(last)}]{corners(one, two, three, four)}"
        paper.design(stations, lesson.press(marking))
        "\r{escape}"  // If it's refused, she's still designing.
      }
      :repeat => {
        if paper.last_move is some((from, to)) { paper.write(paper.after_move(from, to)) }
        "."
      }
      :reset => {
        paper.write(samples.map(sample => Int(sample.measured)))
        "r"
      }
      :undo => {
        if paper.earlier.pop() is some(before) {
          (paper.moved, paper.proposed) = (paper.movement(before), before)
        }

        "u"
      }
    }

    paper.expect_on(lesson.press(keys), none)
  }
}

type HalfShift = Int where -3 <= it <= 3
type Pulls = List<(SmallVersine, HalfShift)> where 1 <= it.size <= 12

// A generated proposal seldom closes, so this one comes from shifting the inner stations.
test "a plan that closes is accepted however rough, and praised only if smoother" (pulls: Pulls) {
  measured = pulls.map(((versine, _)) => survey.Versine(versine))
  var proposed = by_hand.numbers(measured)
  for at in 1..pulls.size - 1 {
    half_shift = pulls[at].1
    proposed[at - 1] += half_shift
    proposed[at] -= 2 * half_shift
    proposed[at + 1] += half_shift
  }

  plan = plan_of(measured, versines_of(proposed))
  expect plan.is_accepted()
  expect screen_after("", plan).starts_with(top_lines_by_hand(plan.stations, proposed))
}

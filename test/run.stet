// Types into the built program, PROGRAM, on a terminal of its own, and checks what it draws.
import exec
import io
import net
import settings
import tasks
import extra/tui

const patience = 60s

// Plays the program's output on `screen`, which is a terminal emulator, until that shows `text`.
fn wait_for(terminal: net.Conn, edit screen: tui.Pane, text: Str) {
  while not screen.frame(0).text().contains(text) {
    output = tasks.limit_waits(patience, () => terminal.next()) catch _ { none }
    _ = screen.push(output else panic("it didn't show {text}, but {screen.frame(0).text()}"))
  }
}

// Runs the program on a survey. Each exchange is some keys, and a text that they bring up.
fn play(survey: Str, exchanges: [(Str, Str)]) {
  io.save("survey.csv", survey)
  program = settings.program("PROGRAM") else panic("PROGRAM isn't set")
  options = exec.Start {
    input: :terminal,
    output: :terminal,
    rows: 24,
    columns: 80,
    input_permit: exec.any_input(),
  }

  :started(child) = exec.start("{program} survey.csv", options) else panic("it didn't start")
  terminal = Exec.stream(child, :input) else panic("it has no terminal")
  var screen = tui.Pane.new(80, 24, 0)
  wait_for(terminal, edit screen, "Station")
  for (keys, text) in exchanges {
    terminal.add(keys.bytes)
    wait_for(terminal, edit screen, text)
  }

  terminal.add("qy".bytes)  // It only asks if the proposal has changed.

  // Read to the end, since it can't end while the terminal's buffer is full.
  while tasks.limit_waits(patience, () => terminal.next()) is not none {}
  if not exec.wait_for_end(child) is :exited(0) { panic("it didn't end cleanly") }
}

fn main() {
  play("versine,limit\n0,\n4,\n16,\n4,\n8,bridge\n0,\n", [
    ("a", "NOT ACCEPTED"),
    ("s", "to go"),
    ("\r\r\r\r\r", "rejoins the old track"),
  ])

  // A real curve's length, followed to the end. Enter does nothing once the plan is accepted.
  play("versine,limit\n" + ("44,4\n57,in 2\n".repeat(9) + "61,bridge\n48,bridge\n").repeat(10), [
    ("a", "NOT ACCEPTED"),
    ("s", "to go"),
    ("\r".repeat(1000), "rejoins the old track"),
    ("", "Every shift is within its limit"),
  ])

  // A long curve, with a bridge at every 50th station.
  play("versine,limit\n" + ("44,50\n57,50\n".repeat(24) + "61,bridge\n48,50\n").repeat(20), [
    ("a", "NOT ACCEPTED"),
    ("s", "to go"),
  ])

  // The longest survey, where every inner station has to move, and by the most that a range can
  // ask.
  ranges = "44,out 998 to 999\n57,in 998 to 999\n".repeat(999)
  play("versine,limit\n0,\n{ranges}0,\n", [
    ("", "Over the limit at 1,998 stations"),
    ("s", "to go"),
  ])

  // The longest survey, with long names, where nearly every station has a move that would close it.
  named = List.filled_by(2000, at => {
    "Up Main km {at}+000 left rail,50,{if at == 1000 { 49 } else if at == 1001 { 51 } else { 50 }}"
  })

  play("station,versine,proposed\n{named.join("\n")}", [
    ("s", "1 suggestion to go. Next: 1 mm from station Up Main km 1001+000 left rail"),
    ("\r", "rejoins the old track"),
    ("q", "Press y to quit"),
    ("qu", "Undone."),
  ])

  // One mistyped versine makes this search take many minutes, and q mustn't wait for it.
  play(
    "versine,proposed\n" + "44,\n57,\n".repeat(333) + "50,9999\n57,\n" + "44,\n0,\n".repeat(666),
    [("s", "escape back")],
  )

  // A design for the longest survey, from a proposal whose total is far out.
  (down, up, end) = ("\x1b[B", "\x1b[A", "\x1b[F")
  play("versine,proposed\n0,\n" + "-9000,9999\n".repeat(1998) + "0,\n", [
    ("d1{down}{down}2{end}4{up}{up}3", "a circle of -9005 mm"),
    ("\r", "Sum 1 closes at 0"),
    ("u", "Sum 1 ends at 37960002"),
  ])

  // The largest sums that a survey can have.
  play("versine,proposed\n" + "-9999,9999\n".repeat(2000), [
    ("", "Sum 2 ends at 39976002000"),
    ("r", "Sum 2 closes at 0"),
  ])
}

// These tests run the real main on a fake terminal. Time is simulated, so waiting takes no time.
import sockets { FakeSignals }
import system { FakeDisk, FakeEnv, FakeLog, FakeStdin, FakeStdout }
import unix { FakeTerminal }
import ./on_screen/lesson { down }

with Env = FakeEnv.new(),
  Fs, Disk = FakeDisk.new(),
  Log = FakeLog.new(),
  Signals = FakeSignals.new(),
  Stdin = FakeStdin { input: [], stays_open: true },
  Stdout, Console = FakeStdout.new(),
  Terminal = FakeTerminal.new()

test "the practice curve is shown, and q puts the terminal back" {
  // If the q were lost, the program would rightly keep running.
  run_as_written()
  Stdin.after(2s, "q")
  expect main() == 0 and Terminal.mode is :normal
  expect Stdout.out.contains("bridge")
}

test "Ctrl-C isn't a success" {
  run_as_written()
  Stdin.after(1s, "\x03")
  expect main() == 130
}

test "the terminal is put back after SIGTERM" {
  run_as_written()  // If the signal were lost, the program would rightly keep running.
  Signals.after(1s, :term)
  _ = main()
  expect Terminal.mode is :normal and Signals.exit_signal == :term
}

test "it says so if there's no terminal" {
  Terminal.attached = false
  expect main() == 1 and Log.lines.any(line => line.contains("can't use the terminal"))
}

test "a file is loaded, and its worksheet is printed at the end" {
  run_as_written()
  Env.arguments = ["curve.csv"]
  Fs.files["curve.csv"] = copy "versine,proposed\n0,3\n12,6\n0,3\n".bytes
  Stdin.after(1s, "q")
  expect main() == 0
  expect Stdout.out.contains("\n      1    12     6    -6     -3      3      6\n")
}

test "the worksheet that's printed has the trainee's changes, even after Ctrl-C" {
  run_as_written()
  Env.arguments = ["curve.csv"]
  Fs.files["curve.csv"] = copy "versine\n0\n12\n0\n".bytes
  (key, exit_code) = each(("qy", 0), ("\x03", 130), ("q\x03", 130))
  Stdin.after(1s, "a")
  Stdin.after(2s, key)
  expect main() == exit_code
  expect Stdout.out.contains("\n      1    12     6    -6     -3      3      6\n")
  expect Stdout.out.ends_with("\nACCEPTED\n")
}

test "the worksheet is printed after SIGTERM too, with its stations' names" {
  run_as_written()
  Env.arguments = ["curve.csv"]
  Fs.files["curve.csv"] = copy "station,versine\nA,0\nB,12\nC,0\n".bytes
  Stdin.after(1s, each("a", "aq"))
  Signals.after(2s, :term)
  _ = main()
  expect Stdout.out.contains("\n      B    12     6    -6     -3      3      6\n")
}

test "the worksheet closes up the spaces in a name, and numbers a station that has none" {
  run_as_written()
  Env.arguments = ["curve.csv"]
  Fs.files["curve.csv"] = copy "station,versine\nUp   Main  1,0\n,12\nC,0\n".bytes
  Stdin.after(1s, "q")
  expect main() == 0
  for row in ["\nUp Main 1     0 ", "\n        1    12 ", "\n        C     0 "] {
    expect Stdout.out.contains(row)
  }
}

const example: Str = embed "../curves/example.csv"
const readme: Str = embed "../README.md"

test "README.md's first lesson prints the worksheet that it shows" {
  run_as_written()
  Env.arguments = ["example.csv"]
  Fs.files["example.csv"] = copy example.bytes
  Stdin.after(1s, "a{down} {down}{down} s\r\rqy")
  expect main() == 0
  expect readme.contains(example.lines().join("\n    "))
  expect Stdout.out.ends_with(readme.split_text("```\n").get(1) else panic("it has no worksheet"))
}

test "a bad command line is refused" {
  Env.arguments = ["one.csv", "two.csv"]
  expect main() == 2
}

test "a file that's missing is reported" {
  Env.arguments = ["curve.csv"]
  expect main() == 1 and Log.lines == [`versine: "curve.csv": no such file or folder`]
}

test "a mistake in a file is reported with its line" {
  Env.arguments = ["curve.csv"]
  Fs.files["curve.csv"] = copy "versine\n1\n2.5\n".bytes
  expect main() == 1
  expect Log.lines == ["versine: line 3: versine must be whole millimeters, from -9999 to 9999"]
}

test "a bad range is refused with its line, and the examples include a range" {
  limit = each(
    "out 30 to 10",
    "10 to 30",
    "out 10 to",
    "out -10 to 30",
    "out 10 to 1000",
    "out 10.5 to 30",
    "in 5 out 10 to 30",
  )
  Env.arguments = ["curve.csv"]
  Fs.files["curve.csv"] = "versine,limit\n0,\n15,\n10,{limit}\n15,\n0,\n".into_bytes()
  expect main() == 1
  expect Log.lines == [
    `versine: line 4: expected a limit such as "50", "in 10 out 40", "out 10 to 30" or "bridge"`,
  ]
}

test "a survey that no plan can meet is refused, with a line and a reason" {
  run_as_written()
  (rows, complaint) = each(
    (
      "0,\n15,\n10,out 5 to 5\n15,\n0,",
      `line 4: no plan can meet "out 5 to 5", since shifts are always even`,
    ),
    (
      "0,out 5 to 5\n15,\n10,\n15,\n0,",
      `line 2: no plan can meet "out 5 to 5", since shifts are always even`,
    ),
    (
      "0,out 10 to 30\n15,\n10,\n15,\n0,",
      `line 2: no plan can meet "out 10 to 30", since an end station can't move`,
    ),
    (
      "0,\n15,\n10,\n15,\n0,in 10 to 30",
      `line 6: no plan can meet "in 10 to 30", since an end station can't move`,
    ),
    (
      "9999,\n9999,\n9999,out 10 to 30\n9999,\n9999,",
      "line 4: meeting the ranges would take a versine past 9999 mm",
    ),
  )
  Env.arguments = ["curve.csv"]
  Fs.files["curve.csv"] = "versine,limit\n{rows}\n".into_bytes()
  Stdin.after(1s, "q")
  expect main() == 1 and Log.lines == ["versine: {complaint}"]
}

test "a survey of 2,000 stations opens" {
  run_as_written()
  Env.arguments = ["curve.csv"]
  Fs.files["curve.csv"] = ("versine\n" + "0\n".repeat(2000)).into_bytes()
  Stdin.after(1s, "q")
  expect main() == 0 and Stdout.out.contains("\n   1999     0     0 ")
}

test "a survey of 2,001 stations is refused" {
  Env.arguments = ["curve.csv"]
  Fs.files["curve.csv"] = ("versine\n" + "0\n".repeat(2001)).into_bytes()
  expect main() == 1 and Log.lines == ["versine: line 2002: there are more than 2,000 stations"]
}

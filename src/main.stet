// versine [FILE]
//
// Loads a curve's measured versines, and shows their worksheet until the trainee quits.
import cli
import io
import screen_io { ScreenIo }
import system
import terminal
import extra/term_ui as ui
import ./app { App }
import ./plan { Plan }
import ./sheet { Sheet }
import ./survey_file
import ./view

// Works through realigning a railway curve by hand. FILE is a CSV with a row for each station, and
// the columns station, versine, limit and proposed, of which only versine is required. Without a
// FILE, you get a practice curve.
data Options { file: cli.File? }

Options is cli.Cli { file as "FILE" }

const practice_curve: Str = embed "../curves/practice.csv"

// How long the program has to finish after a signal such as SIGTERM.
const time_to_stop = 5s

fn load(file: cli.File?) -> Plan {
  named = file else return survey_file.parse(practice_curve)
  survey_file.parse(io.read_text(named.path()))
}

// Takes over the terminal, runs the view until it ends, and then puts the terminal back.
fn run_on_screen(edit app: App) -> ui.Ending {
  (ending, received) = terminal.full_screen(time_to_stop, screen => with ScreenIo = screen.io() {
    ui.run(
      edit app,
      ui.Options { uses_alt: false },
      (edit draft, edit provider) => with ui.View = edit provider { view.show(edit draft) },
    )
  })

  // If a signal stopped the program, it exits by that signal once main has returned.
  if received is some(signal) { Signals.exit_with_signal(signal) }
  ending
}

fn main() -> u8 {
  options = cli.read<Options>("versine") catch e { return cli.report(e) }
  plan = load(options.file) catch e {
    return match e {
      io.Error(problem) => io.report(1, "versine: {problem}")
      survey_file.Invalid(problem) => {
        io.report(1, "versine: line {problem.line}: {system.unquoted_line(problem.reason)}")
      }
    }
  }

  var app = App.new(plan)
  ending = run_on_screen(edit app) catch e {
    return io.report(1, "versine: can't use the terminal: {e}")
  }

  // The screen is gone by now, and this is the trainee's only record of her work.
  Console.print(Sheet(app.plan).report())
  match ending {
    :quit => 0
    :interrupted => 130  // as a shell reports Ctrl-C
  }
}

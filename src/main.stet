// paw [FILE]
//
// The protein alignment workbench.
import cli
import io
import screen_io { ScreenIo }
import system
import terminal
import extra/term_ui as ui
import ./alignment { Alignment }
import ./app { App }
import ./formats
import ./practice
import ./view
import ./workspace { Workspace }

// Edits an alignment of protein sequences. With no FILE, it invents a family to practice on.
data Options {
  file: cli.File?,  // a FASTA, Clustal or Stockholm file
  seed: Size?,      // which practice family to invent (default 1)
} where file is none or seed is none, "--seed is for a practice family, so it can't go with a FILE"

Options is cli.Cli { file as "FILE" }

// How long the program has to finish after a signal such as SIGTERM.
const time_to_stop = 5s

type Failure { message: LogLine }

fn file_name(file: cli.File) -> Str { file.text().split('/').last() else file.text() }

fn open(options: Options) -> App {
  file = options.file else {
    seed = options.seed else 1
    return App { title: "practice-{seed}", work: Workspace(practice.family(seed).ragged) }
  }

  contents = io.read(file.path()) catch e { fail Failure { message: "{e}" } }
  sheet = formats.parse(contents) catch e {
    fail Failure { message: "can't open {file}: {system.unquoted_line(e.message())}" }
  }

  App { title: file_name(file), work: Workspace(sheet) }
}

// Takes over the terminal, runs the view until it ends, and then puts the terminal back.
fn run_on_screen(edit app: App) -> ui.Ending {
  options = ui.Options { uses_mouse: false, uses_alt: false }
  (ending, received) = terminal.full_screen(time_to_stop, screen => with ScreenIo = screen.io() {
    ui.run(edit app, options, (edit draft, edit provider) => with ui.View = edit provider {
      view.show(edit draft)
    })
  }) catch e {
    fail Failure { message: "can't use the terminal: {e}" }
  }

  // If a signal stopped the program, it exits by that signal once main has returned.
  if received is some(signal) { Signals.exit_with_signal(signal) }
  ending
}

fn run(options: Options) -> u8 {
  var app = open(options)
  match run_on_screen(edit app) {
    :quit => 0
    :interrupted => 130  // as a shell reports Ctrl-C
  }
}

fn main() -> u8 {
  options = cli.read<Options>("paw") catch e { return cli.report(e) }
  run(options) catch failure { io.report(1, "paw: {failure.message}") }
}

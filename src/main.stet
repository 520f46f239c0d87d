// paw [FILE]
//
// The protein alignment workbench.
import cli
import io
import screen_io { ScreenIo }
import system
import tasks
import terminal
import extra/term_ui as ui
import ./app { App, Request }
import ./formats
import ./headings
import ./practice
import ./saved
import ./storage { Failure, Known, Paths }
import ./view
import ./workspace { Workspace }

// Edits an alignment of protein sequences. With no FILE, it invents a family to practice on.
data Options {
  file: cli.File?,    // a FASTA, Clustal or Stockholm file, or saved work
  seed: Size?,        // which practice family to invent (default 1)
  add: cli.File?,     // a sequence file whose sequences are fitted into the work
  work: cli.File?,    // where work is saved and resumed from (default NAME.paw)
  export: cli.File?,  // where FASTA is exported (default NAME.edited.fasta)
} where file is none or seed is none, "--seed is for a practice family, so it can't go with a FILE"

Options is cli.Cli { file as "FILE" }

// How long the key in hand has to finish after a signal such as SIGTERM. One edit can take many
// seconds, and if this runs out, nothing is saved.
const time_to_stop = 60s

// How much of that a rescue spends on a file that another copy is writing, since that one may be
// frozen.
const time_to_wait = 5s

// So the claims on these two cover all that's written.
claim never uses files except [files.read, storage.serve, storage.save_rescue]

data State { app: App, known: Known, was_shown: Bool = false }

// The name that the default files are given, which is FILE's without its folder or extension.
fn base_name(options: Options) -> Text {
  file = options.file else return "practice-{options.seed else 1}"
  name = file.text().split('/').last() else file.text()
  stem = name.cut_last('.').0
  if stem.is_empty() { name } else { stem }
}

fn open(options: Options) -> (State, Paths) {
  name = base_name(options)
  work_path: Path = if options.work is some(chosen) { chosen.path() } else { "./{name}.paw" }
  export: Path = if options.export is some(chosen) {
    chosen.path()
  } else {
    "./{name}.edited.fasta"
  }

  added = options.add?.path()
  var known: Known = Map()

  sheet = if options.file is some(file) {
    contents = io.read(file.path()) catch e { fail Failure { message: "{e}" } }
    if saved.is_work_file(contents) {
      if options.work is not none {
        fail Failure { message: "{file} is already saved work, so leave out --work" }
      }

      app = App { title: name, work: storage.open_work(file.path(), contents, edit known) }
      return (State { app, known }, Paths { source: none, added, work: file.path(), export })
    }

    formats.parse(contents) catch e {
      if e is :unknown_format | :no_residues and saved.was_work_file(file.text(), contents) {
        fail storage.damaged(file.path(), "it doesn't begin as work does")
      }

      fail Failure { message: "can't open {file}: {system.unquoted_line(e.message())}" }
    }
  } else {
    practice.family(options.seed else 1).ragged
  }

  app = if storage.resume(sheet, work_path, edit known) is some(work) {
    App { title: name, work, notice: :info("Resumed the work in {work_path.display()}") }
  } else {
    App { title: name, work: Workspace(sheet) }
  }

  (State { app, known }, Paths { source: options.file?.path(), added, work: work_path, export })
}

fn add_sequences(edit app: App, file: cli.File) {
  contents = io.read(file.path()) catch e { fail Failure { message: "{e}" } }
  sequences = formats.parse(contents) catch e {
    fail Failure { message: "can't add {file}: {system.unquoted_line(e.message())}" }
  }

  app.add(sequences) catch taken {
    name = system.unquoted_line(headings.label(taken.heading))
    fail Failure { message: "can't add {file}: the name {name} is taken by a different sequence" }
  }
}

// Takes over the terminal, runs the view until it ends, and then puts the terminal back.
fn run_on_screen(edit state: State, paths: Paths) -> ui.Ending {
  options = ui.Options { uses_mouse: false, uses_alt: false }
  (ending, received) = terminal.full_screen(time_to_stop, screen => with ScreenIo = screen.io() {
    state.was_shown = true
    ui.run(edit state, options, (edit draft, edit provider) => with ui.View = edit provider {
      // A signal is noticed only at a wait. After one, the keys that are still queued are dropped.
      if not tasks.yield_now() { return }
      view.show(
        edit draft.app,
        (request, edit app) => storage.serve(request, paths, edit draft.known, edit app),
      )
    })
  }) catch e {
    fail Failure { message: "can't use the terminal: {e}" }
  }

  // If a signal stopped the program, it exits by that signal once main has returned.
  if received is some(signal) { Signals.exit_with_signal(signal) }
  ending
}

// After a hangup or a signal there's nobody to ask. Saving loses nothing, since it keeps the
// history.
fn rescue(edit state: State, paths: Paths, name: Str) {
  if not state.app.has_unsaved_edits { return }
  storage.serve(Request { output: :work }, paths, edit state.known, edit state.app, time_to_wait)
  work = paths.work.display()
  if not state.app.has_unsaved_edits {
    return Log.line("paw: interrupted, so the edits were saved to {work}")
  }

  rescued = storage.save_rescue(state.app.work, name, time_to_wait) catch e {
    fail Failure {
      message: "interrupted, and the edits couldn't be saved to {work}, or rescued: {e}",
    }
  }

  Log.line(
    "paw: interrupted, and {work} wasn't available, so the edits were saved to {rescued.display()}"
  )
}

fn run(options: Options) -> u8 {
  var (state, paths) = open(options)
  if options.add is some(file) { add_sequences(edit state.app, file) }
  ending = run_on_screen(edit state, paths) catch failure {
    // A run that never had a terminal wasn't interrupted, so what it added isn't saved unseen.
    if state.was_shown { rescue(edit state, paths, base_name(options)) }
    fail failure
  }

  if ending is :quit { return 0 }
  rescue(edit state, paths, base_name(options))
  130  // as a shell reports Ctrl-C
}

fn main() -> u8 {
  options = cli.read<Options>("paw", reject_repeats: true) catch e { return cli.report(e) }
  run(options) catch failure { io.report(1, "paw: {failure.message}") }
}

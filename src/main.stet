// paw [FILE]
//
// The protein alignment workbench.
import cli
import io
import screen_io { ScreenIo }
import tasks
import terminal
import extra/term_ui as ui
import ./app { App, Request }
import ./opening
import ./options { Options }
import ./storage { Failure, Known, Paths }
import ./view

// How long the key in hand has to finish after a signal such as SIGTERM. One edit can take many
// seconds, and if this runs out, nothing is saved.
const time_to_stop = 60s

// How much of that a rescue spends on a file that another copy is writing, since that one may be
// frozen.
const time_to_wait = 5s

// So the claims on these two cover all that's written.
claim never uses files except [files.read, storage.serve, storage.save_rescue]

data State { app: App, known: Known, was_shown: Bool = false }

// Takes over the terminal, runs the view until it ends, and then puts the terminal back.
fn run_on_screen(edit state: State, paths: Paths) -> ui.Ending {
  options = ui.Options { uses_mouse: false, uses_alt: false }
  (ending, received) = terminal.full_screen(time_to_stop, screen => with ScreenIo = screen.io() {
    state.was_shown = true
    ui.run(edit state, options, (edit draft, edit provider) => with ui.View = edit provider {
      // A signal is noticed only at a wait. After one, the keys that are still queued are dropped.
      if not tasks.yield_now() { return }
      view.show(
        edit draft.app,
        (request, edit app) => storage.serve(request, paths, edit draft.known, edit app),
      )
    })
  }) catch e {
    fail Failure { message: "can't use the terminal: {e}" }
  }

  // If a signal stopped the program, it exits by that signal once main has returned.
  if received is some(signal) { Signals.exit_with_signal(signal) }
  ending
}

// After a hangup or a signal there's nobody to ask. Saving loses nothing, since it keeps the
// history.
fn rescue(edit state: State, paths: Paths, name: Str) {
  if not state.app.has_unsaved_edits { return }
  storage.serve(Request { output: :work }, paths, edit state.known, edit state.app, time_to_wait)
  work = paths.work.display()
  if not state.app.has_unsaved_edits {
    return Log.line("paw: interrupted, so the edits were saved to {work}")
  }

  rescued = storage.save_rescue(state.app.work, name, time_to_wait) catch e {
    fail Failure {
      message: "interrupted, and the edits couldn't be saved to {work}, or rescued: {e}",
    }
  }

  Log.line(
    "paw: interrupted, and {work} wasn't available, so the edits were saved to {rescued.display()}"
  )
}

fn run(options: Options) -> u8 {
  var known: Known = Map()
  (app, paths) = opening.open(options, edit known)
  var state = State { app, known }
  ending = run_on_screen(edit state, paths) catch failure {
    // A run that never had a terminal wasn't interrupted, so what it added isn't saved unseen.
    if state.was_shown { rescue(edit state, paths, options.base_name()) }
    fail failure
  }

  if ending is :quit { return 0 }
  rescue(edit state, paths, options.base_name())
  130  // as a shell reports Ctrl-C
}

fn main() -> u8 {
  options = cli.read<Options>("paw", reject_repeats: true) catch e { return cli.report(e) }
  run(options) catch failure { io.report(1, "paw: {failure.message}") }
}

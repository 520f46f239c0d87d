// Opens, saves and exports. No file is replaced without asking, unless it still holds what this run
// read from it or wrote to it.
import io
import system
import ./alignment { Alignment }
import ./app { App, Output, Request }
import ./formats
import ./roster { Roster }
import ./saved
import ./workspace { Workspace }

pub data Failure { message: LogLine }

// `source` is the sequence file, and `added` is the one that was given to add. Neither is ever
// written.
pub data Paths { source: Path?, added: Path? = none, work: Path, export: Path }

// What each output held when this run last saw it, and then each write that has failed since. Any
// of those may have taken effect.
pub type Known = Map<Output, List<Frozen<List<u8>>>>

pub fn damaged(path: Path, reason: Str) -> Failure {
  (name, why) = (system.unquoted_line(path.display()), system.unquoted_line(reason))
  Failure { message: "{name} is damaged, or isn't valid saved work: {why}" }
}

pub fn open_work(path: Path, contents: [u8], edit known: Known) -> Workspace {
  work = saved.decode(contents) catch e { fail damaged(path, e.reason) }
  known[:work] = [Frozen.of(copy contents)]
  work
}

// Returns the work that was saved for this alignment, or none if there isn't any yet.
pub fn resume(sheet: Alignment, path: Path, edit known: Known) -> Workspace? {
  contents = io.read(path) catch e {
    if e.reason is :missing { return none }
    fail Failure { message: "can't read the saved work: {e}" }
  }

  work = open_work(path, contents, edit known)
  if work.document.origin() != Roster(sheet) {
    fail Failure {
      message: "{path.display()} holds work on another alignment. Open that file, or choose a new one with --work",
    }
  }

  work
}

data Unfamiliar {}

fn write(
  path: Path,
  contents: [u8],
  familiar: [Frozen<List<u8>>],
  may_replace: Bool,
  wait: Duration,
) {
  claim never uses files except [io.update]
  claim before io.update(updated, _, _, _) { updated == path }
  claim if succeeds { io.update returned _ }

  io.update(path, wait: wait, found => {
    if found is some(held) and not may_replace and not familiar.any(ours => ours.value == held) {
      fail Unfamiliar {}
    }

    copy contents
  })
}

// The work file needn't exist yet. If it can't be looked at, an export may be the only way left to
// keep the edits, and `write` still asks before it replaces anything.
fn would_displace_work(export: Path, work: Path) -> Bool {
  (io.is_same_file(export, work) or io.is_within(export, work)) catch _ { false }
}

// What may be replaced without asking. An export can still reach a work file that doesn't exist
// yet, as through a link, and then it gives way to the work.
fn replaceable(known: Known, output: Output) -> List<Frozen<List<u8>>> {
  var contents = List<Frozen<List<u8>>>()
  for kind, held in known {
    if kind == output or kind == :fasta { contents.extend(held) }
  }

  contents
}

// Tells the app how it went. `wait` is how long another copy that's writing the file may hold this
// up.
pub fn serve(
  request: Request,
  paths: Paths,
  edit known: Known,
  edit app: App,
  wait: Duration = forever,
) {
  claim never uses files except [files.read, write]

  // The sequence file is never written, under any of its names.
  claim before write(path, _, _, _, _) {
    if paths.source is some(source) { io.is_same_file(path, source) returned false }
  }

  // Nor is the added file.
  claim before write(path, _, _, _, _) {
    if paths.added is some(added) { io.is_same_file(path, added) returned false }
  }

  // What's saved is the work as it stands, and it counts as saved only once it has been written.
  claim before write(path, contents, _, _, _) {
    if request.output == :work {
      path == paths.work and saved.is_file_of(contents, old app.work)
    }
  }

  claim before App.written(_, _, _) { write returned _ }

  (path, contents) = match request.output {
    :work => (paths.work, saved.encode(app.work))
    :fasta => (paths.export, formats.to_fasta(app.work.sheet()))
  }

  name = "{path.display()}"
  {
    if (request.output == :fasta and would_displace_work(path, paths.work))
        or (paths.source is some(source) and io.is_same_file(path, source))
        or (paths.added is some(added) and io.is_same_file(path, added)) {
      return app.write_failed("Not written, since {name} is in use for something else.")
    }

    write(path, contents, replaceable(known, request.output), request.may_replace, wait)
  } catch e {
    return match e {
      Unfamiliar(_) => app.ask_to_replace(request, name)
      io.Error(problem) => {
        known.get_or_insert(request.output, []).push(Frozen.of(contents))
        app.write_failed("Not written: {problem.unquoted()}")
      }
    }
  }

  known[request.output] = [Frozen.of(contents)]
  app.written(request, name)
}

// Saves the work in the current folder, under the first rescue name that's free, and returns that.
// A name counts as taken if another copy is still writing to it after `wait`.
pub fn save_rescue(work: Workspace, name: Str, wait: Duration) -> Path {
  // Nothing is replaced.
  claim never uses files except [io.save_new]

  // The file that's named has been given the work as it stands.
  claim before io.save_new(_, contents, _) { saved.is_file_of(contents, work) }
  claim if succeeds { io.save_new(path: result) returned _ }

  contents = saved.encode(work)
  var number = 0
  loop {
    number += 1
    path: Path = if number == 1 { "./{name}.rescued.paw" } else { "./{name}.rescued-{number}.paw" }
    io.save_new(path, contents, wait) catch io.Error { reason: :exists | :busy, .. } { continue }
    return path
  }
}

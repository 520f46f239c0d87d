// Gets the work ready for the first screen, from whatever the command line names.
import cli
import io
import system
import ./alignment { Alignment }
import ./app { App }
import ./formats
import ./headings
import ./options { Options }
import ./practice
import ./saved
import ./storage { Failure, Known, Paths }
import ./workspace { Workspace }

// What the run starts from.
type Input = sequences(Alignment) | saved_work(contents: List<u8>)

// `known` is told what the work file held, if there was one.
pub fn open(options: Options, edit known: Known) -> (App, Paths) {
  input = read_input(options)
  paths = options.paths(is_saved_work: input is :saved_work(_))
  (work, is_resumed) = work_from(input, paths.work, edit known)

  var app = App { title: options.base_name(), work }, messages = List<Text>()
  if options.add is some(file) { messages.push(add_sequences(edit app, file)) }
  if is_resumed { messages.push("Resumed the work in {paths.work.display()}") }
  if not messages.is_empty() { app.notice = :info(messages.join(" ")) }
  (app, paths)
}

fn read_input(options: Options) -> Input {
  file = options.file else return :sequences(practice.family(options.seed else 1).ragged)
  contents = read_file(file)
  if not saved.is_work_file(contents) { return :sequences(parse(file, contents, :open)) }
  if options.work is not none {
    fail Failure { message: "{file} is already saved work, so leave out --work" }
  }

  :saved_work(contents)
}

// Also returns whether the sequences led to work that was saved earlier.
fn work_from(take input: Input, path: Path, edit known: Known) -> (Workspace, Bool) {
  match take input {
    :saved_work(contents) => (storage.open_work(path, contents, edit known), false)
    :sequences(sheet) => match storage.resume(sheet, path, edit known) {
      some(work) => (work, true)
      none => (Workspace(sheet), false)
    }
  }
}

// Returns what to tell the user.
fn add_sequences(edit app: App, file: cli.File) -> Text {
  sequences = parse(file, read_file(file), :add)
  app.add(sequences) catch taken {
    name = system.unquoted_line(headings.label(taken.heading))
    fail Failure { message: "can't add {file}: the name {name} is taken by a different sequence" }
  }
}

fn read_file(file: cli.File) -> List<u8> {
  io.read(file.path()) catch e { fail Failure { message: "{e}" } }
}

// What a sequence file is read for.
table Purpose | verb: LogLine {
  open        | "open"
  add         | "add"
}

fn parse(file: cli.File, contents: [u8], purpose: Purpose) -> Alignment {
  formats.parse(contents) catch problem {
    if purpose == :open and is_damaged_work(file, contents, problem) {
      fail storage.damaged(file.path(), "it doesn't begin as work does")
    }

    reason = system.unquoted_line(problem.message())
    fail Failure { message: "can't {purpose.verb} {file}: {reason}" }
  }
}

// Work whose beginning was damaged is first taken for a sequence file, with no sequences in it.
fn is_damaged_work(file: cli.File, contents: [u8], problem: formats.Problem) -> Bool {
  problem is :unknown_format | :no_residues and saved.was_work_file(file.text(), contents)
}

// These tests run several copies of the real main at once, on one simulated disk.
import file_details
import io
import sim
import unix
import extra/tui
import server/scenarios {
  HostProcess, becomes_true, main_host, read_file, read_file_bytes, start_command, write_file,
}
import ./main
import ./samples
import ./saved

const family = ">a\nMKVWHE\n>b\nMRVWHE\n"

fn screen(paw: HostProcess) -> Text {
  var pane = tui.Pane.new(80, 24, 0)
  _ = pane.push(paw.terminal_output().bytes)
  pane.frame(0).text()
}

fn press(paw: HostProcess, keys: Str, expected: Str) {
  paw.type_text(keys)
  expect becomes_true(1s, () => screen(paw).contains(expected))
}

fn start(arguments: Str) -> HostProcess {
  paw = start_command(arguments, has_terminal: true)
  press(paw, "", "consensus")
  paw
}

// It has to end well within the minute after which a signal kills it.
fn closing_message(paw: HostProcess) -> Text {
  expect paw.wait_for_exit(30s) is not none
  screen(paw).replace("\n", "")
}

fn stop(paw: HostProcess, signal: unix.SignalKind = :hup) -> Text {
  paw.signal(signal)
  closing_message(paw)
}

fn in_folder(scene: fn()) {
  scenarios.run(main.main, autostart: false, files: [("a.fa", family)], scene)
}

fn file_names() -> List<Text> { main_host().run_function(() => io.list_names(".")) }

test "a hangup keeps the edits when another copy has saved its own" with scenarios {
  in_folder(() => {
    is_taken = each(false, true)
    if is_taken { write_file("a.rescued.paw", "keep me") }
    name = if is_taken { "a.rescued-2.paw" } else { "a.rescued.paw" }

    (first, second) = (start("a.fa"), start("a.fa"))
    press(first, " s", "Saved")
    theirs = read_file("a.paw")
    press(second, "ll ", "column 4")
    expect stop(second).contains("were saved to ./{name}")
    expect read_file("a.paw") == theirs
    if is_taken { expect read_file("a.rescued.paw") == "keep me" }

    later = start(name)
    expect ["MK-VWHE", "MRVWHE-", "a V3 · column 4"].all(text => screen(later).contains(text))
    press(later, "u", "Undid")
    expect ["MKVWHE ", "MRVWHE "].all(text => "{screen(later).replace("\n", " ")} ".contains(text))
  })
}

test "with one copy alone, a hangup saves to the work file and makes no other" with scenarios {
  in_folder(() => {
    paw = start("a.fa")
    before = file_names()
    press(paw, "ll ", "column 4")
    expect stop(paw).contains("were saved to ./a.paw")
    expect file_names().filter(name => not before.has(name)) == ["a.paw"]
  })
}

// A copy that has put this many gaps in front of its first row, and hasn't saved them.
fn with_gaps(count: Int, arguments: Str = "a.fa") -> HostProcess {
  paw = start(arguments)
  press(paw, "0{" ".repeat(count)}", "column {count + 1}")
  paw
}

// The file that the closing message names has that copy's edits and their history. Returns its
// name.
fn expect_kept(count: Int, message: Str) -> Text {
  (_, some(name)) = message.cut_text("were saved to ") else panic("it said {message}")
  work = saved.decode(read_file_bytes(name.trim_prefix("./")) else panic("there's no {name}"))
  expect samples.shown(work.sheet())[0] == "{"-".repeat(count)}MKVWHE"
  expect work.document.past.size == count
  name.trim_prefix("./")
}

type Occupant = file | empty_file | folder | link | dangling_link | looping_link

fn Occupant.put_at(self, name: Str) {
  main_host().run_function(() => match self {
    :file => io.save("./{name}", "keep me")
    :empty_file => io.save("./{name}", "")
    :folder => io.make_folders("./{name}")
    :link => file_details.make_symlink("a.fa", "./{name}")
    :dangling_link => file_details.make_symlink("nowhere", "./{name}")
    :looping_link => {
      file_details.make_symlink("loop", "loop") catch io.Error { reason: :exists, .. } {}
      file_details.make_symlink("loop", "./{name}")
    }
  })
}

// What each name in the folder holds or links to.
fn holdings() -> List<(Text, Text?, List<u8>?)> {
  file_names().map(
    name => (
      name,
      read_file(name),
      main_host().run_function(() => some(file_details.link_target("./{name}")) catch _ { none }),
    )
  )
}

test "the edits go to the first free name, and all else stays as it was" with scenarios {
  in_folder(() => {
    paw = with_gaps(1)
    each(Occupant.file, :folder, :looping_link).put_at("a.paw")
    occupant = each(Occupant.all)
    names = ["a.rescued.paw", "a.rescued-2.paw", "a.rescued-3.paw", "a.rescued-4.paw"]
    free = names[each(0..3)]
    for name in names {
      if name != free { occupant.put_at(name) }
    }

    before = holdings()
    expect expect_kept(1, stop(paw)) == free
    expect holdings().filter(held => held.0 != free) == before
  })
}

test "the edits are rescued into the current folder, after any signal" with scenarios {
  in_folder(() => {
    write_file("far/a.fa", family)
    (arguments, work_name) =
      each(("far/a.fa", "a.paw"), ("a.fa --work far/b.paw", "far/b.paw"), ("a.fa --work no/b", ""))
    paw = with_gaps(1, arguments)
    if not work_name.is_empty() { write_file(work_name, "theirs") }
    expect expect_kept(1, stop(paw, each(:hup, :term, :int, :quit))) == "a.rescued.paw"
  })
}

test "copies that are stopped together each keep their own edits" with scenarios {
  in_folder(() => {
    if each(true, false) { press(start("a.fa"), "s", "Saved") }
    copies = [with_gaps(1), with_gaps(2), with_gaps(3)]
    messages = simulate(only: [], () => {
      for paw in copies { paw.signal(:hup) }
      copies.map(paw => closing_message(paw))
    })

    for i, message in messages { _ = expect_kept(i + 1, message) }
  })
}

test "a copy that's frozen partway through its save can't cost another its edits" with scenarios {
  in_folder(() => {
    // With no folder for the work, it's the frozen copy's rescue that's in the way.
    work = each("a.paw", "no/a.paw")
    frozen = with_gaps(1, "a.fa --work {work}")
    operation = each(1..=40)
    (first, second) = sim.pause_at_file_operation(
      operation,
      50s,
      () => stop(frozen),
      _ => {
        // A copy that's already running would be paused too. This one may resume the other's gap.
        resumed = Int(read_file(work) is not none)
        (resumed + 2, stop(with_gaps(2, "a.fa --work {work}")))
      },
    )

    if operation == 40 { expect second is none }  // So no operation was left out.
    if second is some((count, message)) { _ = expect_kept(count, message) }
    if second is not some((3, _)) { _ = expect_kept(1, first) }  // Or else that gap is among the 3.
  })
}

test "the closing message says if the edits can't be written anywhere" with scenarios {
  in_folder(() => {
    paw = with_gaps(1)
    before = holdings()
    main_host().edit_disk(disk => { disk.free_bytes = 0 })
    expect stop(paw).contains("the edits couldn't be saved to ./a.paw")
    expect holdings() == before
  })
}

// These tests run several copies of the real main at once, on one simulated disk.
import io
import unix
import extra/tui
import server/scenarios {
  HostProcess, becomes_true, main_host, read_file, start_command, write_file,
}
import ./main

const family = ">a\nMKVWHE\n>b\nMRVWHE\n"

fn screen(paw: HostProcess) -> Text {
  var pane = tui.Pane.new(80, 24, 0)
  _ = pane.push(paw.terminal_output().bytes)
  pane.frame(0).text()
}

fn press(paw: HostProcess, keys: Str, expected: Str) {
  paw.type_text(keys)
  expect becomes_true(1s, () => screen(paw).contains(expected))
}

fn start(arguments: Str) -> HostProcess {
  paw = start_command(arguments, has_terminal: true)
  press(paw, "", "consensus")
  paw
}

// Returns its closing message.
fn stop(paw: HostProcess, signal: unix.SignalKind = :hup) -> Text {
  paw.signal(signal)
  expect paw.wait_for_exit(2m) is not none
  screen(paw).replace("\n", "")
}

fn in_folder(scene: fn()) {
  scenarios.run(main.main, autostart: false, files: [("a.fa", family)], scene)
}

fn file_names() -> List<Text> { main_host().run_function(() => io.list_names(".")) }

test "a hangup keeps the edits when another copy has saved its own" with scenarios {
  in_folder(() => {
    is_taken = each(false, true)
    if is_taken { write_file("a.rescued.paw", "keep me") }
    name = if is_taken { "a.rescued-2.paw" } else { "a.rescued.paw" }

    (first, second) = (start("a.fa"), start("a.fa"))
    press(first, " s", "Saved")
    theirs = read_file("a.paw")
    press(second, "ll ", "column 4")
    expect stop(second).contains("were saved to ./{name}")
    expect read_file("a.paw") == theirs
    if is_taken { expect read_file("a.rescued.paw") == "keep me" }

    later = start(name)
    expect ["MK-VWHE", "MRVWHE-", "a V3 · column 4"].all(text => screen(later).contains(text))
    press(later, "u", "Undid")
    expect ["MKVWHE ", "MRVWHE "].all(text => "{screen(later).replace("\n", " ")} ".contains(text))
  })
}

test "with one copy alone, a hangup saves to the work file and makes no other" with scenarios {
  in_folder(() => {
    paw = start("a.fa")
    before = file_names()
    press(paw, "ll ", "column 4")
    expect stop(paw).contains("were saved to ./a.paw")
    expect file_names().filter(name => not before.has(name)) == ["a.paw"]
  })
}

import sim
import system { FakeDisk, FakeLog }
import tasks
import ./driver { editing }

with Fs, Disk, FileInfo, FileControl = FakeDisk.new(), Log = FakeLog.new()

fn after_keys(keys: Str) -> App {
  var user = editing(["MKV", "MAK"])
  user.press(keys)
  user.app
}

// Returns whether the user was told that it's saved.
fn save(take app: App, edit known: Known) -> Bool {
  paths = Paths { source: none, work: "family.paw", export: "family.fasta" }
  serve(Request { output: :work }, paths, edit known, edit app)
  not app.has_unsaved_edits
}

fn work_on_disk() -> Workspace { saved.decode(Fs.files["family.paw"]) }

test "of two copies that save at once, one is asked before it replaces the other's work" {
  apps = [after_keys(" "), after_keys("l ")]
  outcomes = simulate(() => tasks.map(apps, app => {
    var known: Known = Map()
    save(app, edit known)
  }))

  expect outcomes.count(is_saved => is_saved) <= 1
  if outcomes.find(true) is some(winner) { expect work_on_disk() == apps[winner].work }
}

test "a crash, a power cut or a failing disk leaves the old work or the new" {
  (earlier, later) = (after_keys(" "), after_keys(" j L"))
  var known: Known = Map()
  expect save(earlier, edit known)
  is_saved = simulate(() => sim.with_crashes(() => {
    var remembered = copy known
    save(later, edit remembered)
  }))

  Disk.restart(Sim.below(9))
  expect work_on_disk() == later.work or (work_on_disk() == earlier.work and not is_saved)
}

test "an export goes ahead when the work file can't be reached" {
  var app = after_keys(" "), known: Known = Map()
  Fs.files["family.fasta"] = []
  Fs.denied = ["family.paw"]
  paths = Paths { source: none, work: "family.paw", export: "family.fasta" }
  serve(Request { output: :fasta, may_replace: true }, paths, edit known, edit app)
  expect Fs.files["family.fasta"] == ">a\n-MKV\n>b\nMAK-\n"
}

test "a save that failed at its last sync isn't taken for someone else's file" {
  var known: Known = Map()
  Fs.syncs_before_failure = 1
  expect not save(after_keys(" "), edit known) and Fs.files.has("family.paw")
  Fs.syncs_before_failure = none
  expect save(after_keys("  "), edit known)
}

test "whatever happened to earlier saves, one on a disk that works again succeeds" {
  var known: Known = Map()
  attempts = [after_keys(" "), after_keys("  ")]
  simulate(() => for app in attempts { _ = save(app, edit known) })

  last = after_keys("   ")
  expect save(last, edit known) and work_on_disk() == last.work
}

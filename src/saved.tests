import ./driver { Driver, editing, editing_sample, on_small_screen, some_keys }
import ./samples { Sample, shown_locks }

test "reopened work is the same, looks the same and undoes the same" (
  sample: Sample,
  choices: List<u8>,
) {
  set_time_limit(120s)  // A thorough run may draw thousands of keys.
  var user = editing_sample(sample)
  user.press("/L[WD]\r{some_keys(choices).join("")}")
  var later = on_small_screen(decode(encode(user.app.work)))
  expect later.app.work == user.app.work
  expect later.screen().lines()[1..9] == user.screen().lines()[1..9]

  keys = each("UUU", "uuuuuuuu")
  user.press(keys)
  later.press(keys)
  expect later.app.work == user.app.work
}

// The round trip would still be proved if writing and reading changed alike, so these are files
// from earlier builds. They hold the same work, and the second has a checksum.
const earlier_work: [u8] = embed "golden/kinase.paw"
const checked_work: [u8] = embed "golden/kinase-checked.paw"

test "work that an earlier build saved still opens as it was left, and gains the check" {
  var user = Driver(decode(if each(true, false) { earlier_work } else { checked_work }))
  expect encode(user.app.work) == checked_work
  expect user.rows() == ["M-KVW", "MAk-W"] and shown_locks(user.app.work.sheet()) == "....#"
  expect user.screen().contains("two gap · column 4") and user.screen().contains("1 × 2 selected")
  user.press("U")
  expect shown_locks(user.app.work.sheet()) == "..#.#"
  user.press("uuu")
  expect user.rows() == ["MKVW", "MAkW"] and shown_locks(user.app.work.sheet()) == "...."
}

test "work whose line ending was changed or dropped still opens" {
  expect decode(checked_work.replace("\n", each("", "\r\n"))) == decode(checked_work)
}

// As an earlier build saved it, with no checksum to catch the damage first.
fn edited_file() -> Text {
  var user = editing(["MKV", "MAK"])
  user.press("/V\r0l L")
  user.press("u")
  "{json.encode(packed(user.app.work))}\n"
}

test "a motif that only an earlier build accepted doesn't keep the work from opening" {
  file = edited_file().replace(`"motif":"V"`, `"motif":"C-x(2-4)-C."`)
  expect decode(file).motif?.text == "Cx(24)C"
}

test "a damaged file from an earlier build is refused" {
  (from, to, complaint) = each(
    ("M-KV", "M-KV-", "same length"),
    ("M-KV", "M-K?", "neither a residue"),
    ("M-KV", "MK-V", "history"),
    (`"focus":{"sequence":0`, `"focus":{"sequence":2`, "cursor"),
    (`"focus":{`, `"focus":{"span":{"start":0,"end":5},`, "cursor"),
    (`"focus":{`, `"focus":{"anchor":{"column":4},`, "cursor"),
    (`"focus":{`, `"focus":{"anchor":{"sequence":2,"column":0},`, "cursor"),
    (`"here":{"sequence":0`, `"here":{"sequence":2`, "history"),
    (`"rows":[null,null]`, `"rows":[null]`, "history"),
    (`"there":{"sequence":0`, `"there":{"sequence":2`, "history"),
    (`"motif":"V"`, `"motif":"["`, "motif"),
    (`"locks":"...."`, `"colors":1,"locks":"...."`, "a newer one"),
  )

  _ = decode(edited_file().replace(from, to)) catch e {
    expect e.reason.contains(complaint)
    return
  }

  expect false
}

test "work with no checksum and any byte changed is refused, or else is safe to use" (
  place: u16,
  byte: u8,
) {
  var contents = edited_file().into_bytes()
  contents[place % contents.size] = byte
  var user = Driver(decode(contents) catch _ { return })
  user.press("uuUUU >")
}

type Damage = overwritten(List<u8>) | inserted(List<u8>) | removed(u8) | flipped(u8) | swapped | cut

fn Damage.done_to(self, file: [u8], at: Int) -> List<u8> {
  (before, rest) = (file[..at], file[at..])
  match self {
    :overwritten(bytes) => concat([before, bytes, rest[min(bytes.size, rest.size)..]])
    :inserted(bytes) => concat([before, bytes, rest])
    :removed(count) => concat([before, rest[min(Int(count), rest.size)..]])
    :flipped(bit) => concat([before, [rest[0] ^ (u8(1) << (bit % 8))], rest[1..]])
    :swapped => concat([before, rest.first_items(2).reversed(), rest[min(2, rest.size)..]])
    :cut => copy before
  }
}

test "whatever the damage, any work opens as it was saved or not at all" (
  sample: Sample,
  choices: List<u8>,
  damage: Damage,
) {
  var user = editing_sample(sample)
  user.press("/L[WD]\r{some_keys(choices).join("")}")
  file = encode(user.app.work)
  for at in 0..file.size by file.size / 200 + 1 {
    reopened = decode(damage.done_to(file, at)) catch _ { continue }
    expect reopened == user.app.work
  }
}

test "work with any one byte changed, or any stretch lost, opens as it was saved or not at all" {
  var user = editing(["MKV", "MAK"])
  user.press("/V\r0l Lu")
  file = encode(user.app.work)
  for at in 0..file.size {
    for byte in 0..256 {
      for damage in [Damage.overwritten([u8(byte)]), :removed(u8(byte))] {
        reopened = decode(damage.done_to(file, at)) catch _ { continue }
        expect reopened == user.app.work
      }
    }
  }
}

import ./driver { Driver, editing, some_keys }
import ./samples { Sample }

test "reopened work is the same, looks the same and undoes the same" (
  sample: Sample,
  choices: List<u8>,
) {
  var user = Driver(Workspace(sample.alignment()), (40, 10))
  user.press("/L[WD]\r{some_keys(choices).join("")}")
  var later = Driver(decode(encode(user.app.work)), (40, 10))
  expect later.app.work == user.app.work
  expect later.screen().lines()[1..9] == user.screen().lines()[1..9]

  keys = each("UUU", "uuuuuuuu")
  user.press(keys)
  later.press(keys)
  expect later.app.work == user.app.work
}

fn edited_file() -> Text {
  var user = editing(["MKV", "MAK"])
  user.press("/V\r0l L")
  user.press("u")
  encode(user.app.work).utf8_lossy()
}

test "a damaged file is refused" {
  (from, to, complaint) = each(
    ("M-KV", "M-KV-", "same length"),
    ("M-KV", "M-K?", "neither a residue"),
    ("M-KV", "MK-V", "history"),
    (`"focus":{"sequence":0`, `"focus":{"sequence":2`, "cursor"),
    (`"there":{"sequence":0`, `"there":{"sequence":2`, "history"),
    (`"motif":"V"`, `"motif":"["`, "motif"),
    (`"locks":"...."`, `"colors":1,"locks":"...."`, "a newer one"),
  )

  _ = decode(edited_file().replace(from, to)) catch e {
    expect e.reason.contains(complaint)
    return
  }

  expect false
}

test "a file with any byte changed is refused, or else is safe to use" (place: u16, byte: u8) {
  var contents = edited_file().into_bytes()
  contents[place % contents.size] = byte
  var user = Driver(decode(contents) catch _ { return })
  user.press("uuUUU >")
}

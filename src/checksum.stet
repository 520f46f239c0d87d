// Wraps JSON with its CRC-32, as {"checksum":"…","work":…}, so that accidental damage shows.
import codec
import crc

const opening = `{"checksum":"`
const middle = `","work":`
const closing = "}"
const header_size = opening.size + 8 + middle.size

fn header(work: [u8]) -> List<u8> {
  concat([opening, codec.hex(crc.crc32(0, work).be_bytes()), middle])
}

pub fn wrapped(work: [u8]) -> List<u8> {
  claim is_wrapped(result) and unwrapped(result) == work

  concat([header(work), work, closing])
}

pub fn is_wrapped(file: [u8]) -> Bool { file.starts_with(opening) }

// Returns none unless the file is just what `wrapped` makes of something.
pub fn unwrapped(file: [u8]) -> [u8]? {
  work = try (try file.strip_suffix(closing)).slice(header_size, file.size - closing.size)
  if file[..header_size] == header(work) { work } else { none }
}

// A change to any one byte is always noticed.
pub proof fn changed_byte_shows(file: [u8], damaged: [u8], at: Int) {
  require unwrapped(file) is not none, 0 <= at < file.size, damaged.size == file.size
  require damaged == file.with_item_at(at, damaged[at]), damaged[at] != file[at]
  claim unwrapped(damaged) is none

  if header_size <= at < file.size - closing.size {
    crc.crc32_shows_change(
      0,
      file[header_size..file.size - closing.size],
      at - header_size,
      damaged[at],
    )
  }
}

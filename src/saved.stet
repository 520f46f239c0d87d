// The work file, which is JSON inside a checksum. Earlier builds saved the JSON alone.
import json { Json }
import ./cells
import ./checksum
import ./document { Document, Step, can_take_all, equal_steps_fit_alike, roster_decides_the_rest }
import ./focus { Focus }
import ./motif
import ./roster { Aside, Roster, arrangement }
import ./workspace { Scroll, Workspace }

data Sequence { name: Text, cells: Text, aside: Aside? = none }

data SavedWork {
  sequences: List<Sequence>,
  locks: Text,  // A # for each locked column, and a dot for each other.
  focus: Focus,
  scroll: Scroll,
  motif: Text?,
  past: List<Frozen<Step>>,
  future: List<Frozen<Step>>,
}

SavedWork is Json { is_saved = true }

pub data Damaged { reason: Text }

// No sequence file begins with a brace.
pub fn is_work_file(contents: [u8]) -> Bool { contents.trim_start().starts_with("\{") }

// Whether a file that holds no sequences is likely to be work whose beginning was damaged.
pub fn was_work_file(name: Str, contents: [u8]) -> Bool {
  name.ends_with(".paw") or contents.contains(`"locks":`)
}

// Saved work is never refused, and reopens with the same sequences, locks, history, cursor,
// selection, scrolling and motif.
pub fn reopens_as_left(work: Workspace) -> Bool {
  claim succeeds and result

  decode(encode(work)) == work
}

// The record has all of this work.
spec fn describes(saved: SavedWork, work: Workspace) -> Bool {
  roster = work.document.roster
  saved.sequences.size == roster.rows.size
    and (every i, sequence in saved.sequences {
      sequence.name == roster.names[i]
        and sequence.cells.bytes == roster.rows[i]
        and sequence.aside == roster.asides[i]
    })
    and saved.locks.size == roster.locks.size
    and (every at, is_locked in roster.locks { (saved.locks.bytes[at] == '#') == is_locked })
    and saved.focus == work.focus
    and saved.scroll == work.scroll
    and saved.motif == work.motif?.text
    and saved.past == work.document.past
    and saved.future == work.document.future
}

pub fn encode(work: Workspace) -> List<u8> {
  claim is_file_of(result, work) and checksum.is_wrapped(result)

  saved = packed(work)
  text = json.encode(saved)
  wrapped = checksum.wrapped(text)
  file = concat([wrapped, "\n"])
  prove file.trim_end() == wrapped
  prove json.means_as_saved(text, saved)
  file
}

// Returns none if the file has a checksum that doesn't match. A file whose damage hides that it has
// one isn't a SavedWork either.
fn json_in(contents: [u8]) -> [u8]? {
  if checksum.is_wrapped(contents) { checksum.unwrapped(contents.trim_end()) } else { contents }
}

// The file holds this work.
pub spec fn is_file_of(contents: [u8], work: Workspace) -> Bool {
  inside = json_in(contents) else return false
  text = json.unmarked(inside)
  is_utf8(text)
    and any saved: SavedWork { json.means_as_saved(text, saved) and describes(saved, work) }
}

pub fn decode(contents: [u8]) -> Workspace {
  claim every work: Workspace {
    if is_file_of(contents, work) { succeeds and result == work }
  }

  claim if succeeds and checksum.is_wrapped(contents) {
    checksum.unwrapped(contents.trim_end()) is not none
  }

  text = json_in(contents) else fail Damaged { reason: "it has changed since it was saved" }
  saved = json.decode_saved<SavedWork>(text) catch e { fail Damaged { reason: "{e}" } }

  // What's read is a copy of what was written, so it describes the same work.
  prove every work: Workspace {
    if is_file_of(contents, work) { describes(saved, work) }
  } by {
    prove every written: SavedWork {
      if json.means_as_saved(json.unmarked(text), written) and describes(written, work) {
        describes(saved, work)
      }
    } by {
      prove json.is_copy(saved, written)
      prove saved.past == written.past
      prove saved.future == written.future
      prove saved.focus == work.focus
      prove saved.past == work.document.past
      prove saved.future == work.document.future
    }
  }

  unpacked(saved)
}

fn packed(work: Workspace) -> SavedWork {
  claim describes(result, work)

  roster = work.document.roster
  marks = roster.locks.map(is_locked => if is_locked { u8('#') } else { u8('.') })
  SavedWork {
    sequences: List.filled_by(roster.rows.size, i => Sequence {
      name: roster.names[i],
      cells: roster.rows[i].utf8_lossy(),
      aside: roster.asides[i],
    }),
    locks: marks.utf8_lossy(),
    focus: work.focus,
    scroll: work.scroll,
    motif: work.motif?.text,
    past: work.document.past,
    future: work.document.future,
  }
}

// Each part is unpacked by a function with its own claim, which keeps the proofs short.
fn unpacked(saved: SavedWork) -> Workspace {
  claim every work: Workspace {
    if describes(saved, work) { succeeds and result == work }
  }

  document = unpacked_document(saved)
  pattern = saved.motif.map(text => motif.parse_saved(text)) catch _ {
    fail Damaged { reason: "its motif isn't valid" }
  }

  // Only the motif's text is saved, and parsing that again gives the same motif.
  prove every work: Workspace {
    if describes(saved, work) { pattern == work.motif }
  }

  Workspace.restored(document, saved.focus, saved.scroll, pattern)
    else fail Damaged { reason: "its cursor is outside the alignment" }
}

fn unpacked_document(saved: SavedWork) -> Document {
  claim every work: Workspace {
    if describes(saved, work) { succeeds and result == work.document.value }
  }

  roster = unpacked_roster(saved)
  prove every work: Workspace {
    if describes(saved, work) {
      roster == work.document.roster
        and can_take_all(saved.past, arrangement(roster))
        and can_take_all(saved.future, arrangement(roster))
    }
  } by {
    equal_steps_fit_alike(work.document.past, saved.past, arrangement(roster))
    equal_steps_fit_alike(work.document.future, saved.future, arrangement(roster))
  }

  document = Document.restored(roster, saved.past, saved.future)
    else fail Damaged { reason: "its history doesn't fit its alignment" }

  prove every work: Workspace {
    if describes(saved, work) { document == work.document.value }
  } by {
    roster_decides_the_rest(document, work.document.value)
  }

  document
}

fn unpacked_roster(saved: SavedWork) -> Roster {
  claim every work: Workspace {
    if describes(saved, work) { succeeds and result == work.document.roster }
  }

  rows = saved.sequences.map(sequence => copy sequence.cells.bytes)
  names = saved.sequences.map(sequence => sequence.name)
  asides = saved.sequences.map(sequence => sequence.aside)
  locks = saved.locks.bytes.map(mark => mark == '#')
  prove every work: Workspace {
    if describes(saved, work) {
      rows == work.document.roster.rows
        and names == work.document.roster.names
        and asides == work.document.roster.asides
        and locks == work.document.roster.locks
    }
  }

  if not rows.all(row => cells.can_read(row)) {
    fail Damaged { reason: "a sequence has a character that's neither a residue nor a gap" }
  }

  Roster.of(names, rows, asides, locks)
    else fail Damaged { reason: "its rows aren't all the same length" }
}

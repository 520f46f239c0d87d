// The work file, which is JSON.
import json { Json }
import ./alignment { Alignment }
import ./cells
import ./document { Document, Step }
import ./focus { Focus }
import ./motif
import ./workspace { Scroll, Workspace }

data Sequence { name: Text, cells: Text }

data SavedWork {
  sequences: List<Sequence>,
  locks: Text,  // A # for each locked column, and a dot for each other.
  focus: Focus,
  scroll: Scroll,
  motif: Text?,
  past: List<Frozen<Step>>,
  future: List<Frozen<Step>>,
}

SavedWork is Json { is_saved = true }

pub data Damaged { reason: Text }

// No sequence file begins with a brace.
pub fn is_work_file(contents: [u8]) -> Bool { contents.trim_start().starts_with("\{") }

pub fn encode(work: Workspace) -> List<u8> {
  sheet = work.sheet()
  saved = SavedWork {
    sequences: List.filled_by(sheet.rows.size, i => Sequence {
      name: sheet.names[i],
      cells: sheet.rows[i].utf8_lossy(),
    }),
    locks: sheet.locks.map(is_locked => if is_locked { "#" } else { "." }).join(""),
    focus: work.focus,
    scroll: work.scroll,
    motif: work.motif?.text,
    past: work.document.past,
    future: work.document.future,
  }

  concat([json.encode(saved), "\n"])
}

pub fn decode(contents: [u8]) -> Workspace {
  saved = json.decode_saved<SavedWork>(contents) catch e { fail Damaged { reason: "{e}" } }
  rows = saved.sequences.map(sequence => copy sequence.cells.bytes)
  if not rows.all(row => cells.can_read(row)) {
    fail Damaged { reason: "a sequence has a character that's neither a residue nor a gap" }
  }

  names = saved.sequences.map(sequence => sequence.name)
  sheet = Alignment.of(names, rows, saved.locks.bytes.map(mark => mark == '#'))
    else fail Damaged { reason: "its rows aren't all the same length" }
  document = Document.restored(sheet, saved.past, saved.future)
    else fail Damaged { reason: "its history doesn't fit its alignment" }
  pattern = saved.motif.map(text => motif.parse(text)) catch _ {
    fail Damaged { reason: "its motif isn't valid" }
  }

  Workspace.restored(document, saved.focus, saved.scroll, pattern)
    else fail Damaged { reason: "its cursor is outside the alignment" }
}

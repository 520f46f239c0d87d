// What the claims about one change, one undo and one redo add up to over a whole session. The
// program never calls this.
part of workspace

pub type Action =
  | move(line: Int, column: Int)
  | select(Selecting)
  | change(Edit)
  | accept(Proposal)
  | set_aside
  | bring_back(Set<Int>)
  | add(Alignment, chosen: List<Int>)

// After any actions, undoing goes back through the alignment, the locks, the cursor and the
// selection as they were just before each change. Redoing then goes through them as they were just
// after it.
pub fn undo_is_exact(take work: Workspace, actions: [Action]) -> Bool {
  claim result

  spec earlier = work.document.undoable()
  var changes = List<(Workspace, Workspace)>()
  for action in actions {
    invariant work.document.undoable().size == earlier.size + changes.size
    invariant every i in 0..changes.size {
      leads_back(work.document.undoable()[earlier.size + i], changes[i])
    }

    before = copy work
    if perform(edit work, action) { changes.push((before, work)) }
  }

  spec all = work.document.undoable()
  spec later = work.document.redoable().size
  for left, (before, _) in reverse changes {
    invariant identical(work.document.undoable(), all[..earlier.size + left])
    invariant work.document.redoable().size == later + changes.size - left
    invariant every i in left..changes.size {
      identical(
        work.document.redoable()[later + changes.size - 1 - i],
        all[earlier.size + i].reversed(),
      )
    }

    if work.travel(:undo) is none or not looks_same(work, before) { return false }
  }

  for done, (_, after) in changes {
    invariant work.document.redoable().size == later + changes.size - done
    invariant every i in done..changes.size {
      identical(
        work.document.redoable()[later + changes.size - 1 - i],
        all[earlier.size + i].reversed(),
      )
    }

    if work.travel(:redo) is none or not looks_same(work, after) { return false }
  }

  true
}

spec fn leads_back(leg: Leg, change: (Workspace, Workspace)) -> Bool {
  identical(leg.there, change.0.snapshot()) and identical(leg.here, change.1.snapshot())
}

fn looks_same(a: Workspace, b: Workspace) -> Bool {
  a.document.roster == b.document.roster and a.sheet() == b.sheet() and a.focus == b.focus
}

// Returns whether that was a change.
fn perform(edit work: Workspace, action: Action) -> Bool {
  claim if result {
    recorded((old work).document.value, work.document.value, (old work).focus, work.focus)
  } else {
    identical(work.document, (old work).document)
  }

  match action {
    :move(line, column) => work.move_to(line, column)
    :select(how) => work.select(how)
    :change(kind) => work.apply(kind) catch _ { return false }
    :accept(offer) => work.accept(offer)
    :set_aside => work.set_aside() catch _ { return false }
    :bring_back(places) => work.bring_back(places, () => {})
    :add(file, chosen) => work.add(file, chosen)
  }

  action is not :move(_, _) | :select(_)
}

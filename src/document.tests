import ./alignment { Span }
import ./samples { Sample, aligned, group_of }

test "undo returns to where the change began, and redo to where it ended" {
  var document = Document(aligned(["M-K", "MAK"]))
  expect document.travel(:undo) is none
  document.change(
    "slide",
    Roster(aligned(["MK-", "MAK"])),
    Focus { column: 2 },
    Focus { column: 1 },
  )
  expect document.travel(:redo) is none
  expect document.travel(:undo)?.there == Focus { column: 2 }
  expect document.travel(:redo)?.there == Focus { column: 1 }
}

test "a patch that would change a residue or the shape is refused" {
  roster = Roster(aligned(["M-K"]))
  splice = each(
    patch.Splice<u8> { at: 0, removed: 1, inserted: ['W'] },
    patch.Splice<u8> { at: 1, removed: 1, inserted: [] },
    patch.Splice<u8> { at: 3, removed: 1, inserted: ['-'] },
  )

  expect Patch { rows: [splice], locks: none }.applied_to(roster) fails patch.DoesNotFit {}
}

type Action = open(u8, u8) | lock(u8) | tidy | set_aside(u8) | undo | redo

test "the history agrees with a plain list of whole alignments" (
  sample: Sample,
  actions: List<Action>,
) {
  var document = Document(sample.alignment())
  var versions = List.filled(1, Roster(sample.alignment()))
  var now = 0
  for action in actions {
    var roster = copy document.roster, sheet = copy document.sheet
    width = sheet.width()
    match action {
      :open(bits, place) => sheet.open_gap(group_of(bits, sheet), place % width) catch _ {
        continue
      }
      :lock(place) => sheet.set_locks(Span { start: place % width, end: width }, place % 2 == 0)
      :tidy => sheet.remove_empty_columns(Span { start: 0, end: width })
      :set_aside(place) => {
        roster.set_aside(Set.of([place % roster.rows.size])) catch _ { continue }
        sheet = roster.sheet()
      }
      :undo => {
        expect (document.travel(:undo) is none) == (now == 0)
        now = max(now - 1, 0)
      }
      :redo => {
        expect (document.travel(:redo) is none) == (now == versions.size - 1)
        now = min(now + 1, versions.size - 1)
      }
    }

    if action is not :undo | :redo {
      roster.rearrange(sheet)
      document.change("", roster, Focus {}, Focus {})
      expect document.sheet == sheet
      now += 1
      versions.truncate(now)
      versions.push(roster)
    }

    expect document.roster == versions[now] and document.sheet == versions[now].sheet()
    expect document.analysis == analysis.of_rows(versions[now].sheet().rows)
  }
}

# Notes

## Open questions about the spec
None.

## Rules that must always hold
1. No edit adds, drops or reorders a sequence's residues.
2. A locked column keeps the very residues that it has, and no other enters or crosses it, whatever I
   edit or realign. A sequence does take its residues out when it's set aside, and may put some in as
   it arrives. From then on they're held like the rest.
3. Realignment changes nothing outside my selection, and is offered only if it raises the score
   that's on the screen.
4. A column that is mostly gaps never passes for well conserved. One that's half gaps or more, missing
   ends included, is under 25%.
5. Shared gaps never make two sequences close relatives.
6. Undo takes me back through every change, exactly, with my cursor and selection, and redo brings
   each one back. That includes setting aside, bringing back and adding.
7. Saved work reopens exactly as I left it, or not at all, and saving never writes over my sequence
   file. Nor does a run write the file that it was given to add.
8. A hand edit leaves the sequences that I didn't aim it at as they were, apart from whole columns of
   gaps that come or go.
9. The score, the bars and the tree are always those of the alignment that I'm looking at.
10. A rescue keeps my edits, and replaces nobody's file.
11. A file that opens is exported with the names and residues that it held, apart from the sequences
    that are aside, or that `--add` skipped.
12. Setting aside, bringing back or adding sequences leaves the others and the locks as they were,
    apart from new, unlocked columns of gaps.
13. A sequence that's aside counts for nothing, and always comes back with the very heading and
    residues that it had.
14. A gap inside a sequence always counts against its column.
15. A column that every sequence reaches takes its bar, consensus and percentage from all the pairs of
    sequences. A sequence reaches from its first residue to its last, and is left out of the pairs
    elsewhere, except in a column that rule 4 covers.
16. A hangup or a signal during a bringing back keeps my earlier edits, with all of those sequences back
    or none.
17. An offer never changes which residues face each other without underlining the change. Both views
    underline the same residues, and without those and the empty columns they're the same alignment.
18. A sequence that isn't selected is never underlined in an offer.

## Other rules that a user would notice
The help, in src/help.stet, gives the keys and the methods.
- Letters keep their case, and are scored alike in either. `.` and `~` are read as gaps and exported
  as `-`. Any other character that isn't a letter or `*` makes the file fail to open, by line number.
- A line that begins with `#` is an annotation in Stockholm, and a sequence in Clustal. But it's a second
  heading if it begins `# STOCKHOLM`, or ends `# STOCKHOLM 1.0`, as after a cut in an annotation.
- A FASTA file with PIR headings is refused at the first one's line, whatever else is wrong with it.
- A sequence whose name begins `P1;` or `F1;`, as from Clustal, earlier work or the heading `> P1;x`, is
  exported under that name, though the export then counts as PIR, and doesn't open here.
- A motif may have dashes between its elements, but not in a count or a choice. Work that an earlier
  build saved with `x(2-4)` opens with `x(24)`, which is what that build searched for.
- A `*` that's last in its row, apart from gaps, is matched only by a `*` that the motif asks for, alone
  or in `[ ]`, and `>` holds just before it and after it. To a motif, any other `*` is a residue, as every
  `*` is in editing, scoring and exporting.
- Rows are shown in the tree's order, but exported in the file's, and then in the order that they were
  added. The cursor and the group stay with their sequences when the order changes.
- To `--add`, `HBA` and `hba` are two names. A sequence that's skipped for having no residues still takes
  its name, for later ones in its file. A file with no residues at all is refused.
- Columns that are selected with no group take in every sequence, so `d` is refused.
- `D` lists those aside in export order, and closes once any is brought back.
- A sequence that's aside loses its old row at any edit but a change of locks, even if a later edit
  reverses that one, and when a fitting adds a column. Only undo gives the row back.
- When several arrive together, those that still have their old rows go in first. The rest are fitted
  one by one, in export order, each to all the rows that are there by then. The cursor keeps its
  column's number.
- A residue that's fitted between two columns takes an empty one that's there, locked or not, before
  any is added.
- A column is left alone if it keeps its contents, even when its number changes, and that goes for a
  locked one too. So an edit may add empty columns, and a realignment may widen its block, but only if
  every sequence is selected. It never narrows one.
- A slide is refused if a lock is in its way, and widens the alignment at either end.
- A realignment that needs fewer columns leaves the spare ones empty, for `z` to remove.
- An offer underlines as few residues as rules 17 and 18 allow, and none that's locked or outside the
  block. So a residue that keeps its column's number is underlined if more of the others shift past it.
  In a tie, those that go the shortest way are left unmarked.
- Merging very long rows only tries paths near the diagonal, so it can miss a huge insertion there. So can
  a fitting of over 50 million residues times columns, which looks where the most words line up.
- Undo covers gaps, slides, columns, locks, realignments and sequences that come or go, and puts back
  the cursor and selection of that moment. Moving, selecting and searching aren't steps, and don't
  count as unsaved edits. A new edit after an undo drops what could have been redone, and so does an
  `--add` that adds any.
- Moving and selecting after the last save aren't kept: work reopens as it was saved.
- Work can't be saved while a realignment is running or on offer.
- Saved work is resumed only if it began from exactly the alignment that's being opened. Otherwise the
  program stops, and says to open the work file itself or to choose another.
- Any change to a work file counts as damage, even a harmless one, except to the white space at its
  end. A file that holds no sequences is called damaged work if it's named `*.paw` or has traces of
  work in it.
- A save or an export asks first if its file holds anything that this run didn't read or write.
- Work doesn't remember its sequence file. If I open the work itself, name that file with `--export`
  and answer yes, it's replaced. The same goes for a file that an earlier run added.
- A run that can't get a terminal saves nothing, even with `--add`.
- An export to the work file is refused. Nothing about the export's path can stop a save.
- A path on the command line may go through links. But a link in the current folder that's named
  `*.paw` or `*.edited.fasta` is refused, so that it can't redirect a save or an export.
- Quitting asks about unsaved edits. After a hangup or a signal, they're saved or rescued without
  asking, and keys that are still queued are dropped. They're lost only if neither file can be written,
  if the key in hand and the save take over a minute, or if a further SIGINT ends the program first.
- A hangup or a signal gives up a bringing back as soon as the sequence in hand has been fitted, even if
  it's the last. No key stops one, and keys that are typed meanwhile wait their turn.
- A rescue passes over a name that anything has, even a folder or a broken link. It waits 5 seconds
  for a file that another copy is still writing, the work file included, and then goes on to the next.
- The window has to be at least 40 columns by 8 rows.

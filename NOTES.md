# Notes

## Rules that must always hold
1. No edit adds, drops or reorders a sequence's residues. A file that opens is exported with the
   headings and residues that it held, apart from the sequences that are aside or that `--add` skipped.
   A sequence that's aside counts for nothing, and comes back with its own heading and residues.
2. A locked column keeps the very residues that it has, and no other enters or crosses it, whatever I
   edit or realign. A sequence does take its residues out when it's set aside, and may put some in as
   it arrives. From then on they're held like the rest.
3. A change leaves the sequences that I didn't aim it at as they were, apart from whole columns of gaps
   that a hand edit adds or removes, or that a fitting adds unlocked. Setting aside, bringing back and
   adding leave the locks as they were too.
4. Realignment changes nothing outside my selection, and is offered only if it raises the score
   that's on the screen.
5. An offer underlines its whole change, and only in the sequences that I selected. Both views underline
   the same residues, and without those and the empty columns they're the same alignment.
6. A column that is mostly gaps never passes for well conserved. One that's half gaps or more, missing
   ends included, compares all the sequences, and is under 25%. Any other compares all those that reach
   it, so a gap inside a sequence always counts against its column.
7. Shared gaps never make two sequences close relatives.
8. The score, the bars and the tree are always those of the alignment that I'm looking at.
9. Undo takes me back through every change, exactly, with my cursor and selection, and redo brings
   each one back. That includes setting aside, bringing back and adding.
10. Saved work reopens exactly as I left it, or not at all. A run never writes the sequence file that it
    opened, or the one that it was given to add.
11. A rescue keeps my edits, and replaces nobody's file. A hangup or a signal during a bringing back
    keeps my earlier edits too, with all of those sequences back or none.

## Other rules that a user would notice
The help, in src/help.stet, gives the keys and the methods.

**Sequence files**
- Letters keep their case, and are scored alike in either. `.` and `~` are read as gaps and exported
  as `-`. Any other character that isn't a letter or `*` makes the file fail to open, by line number.
- A line that begins with `#` is an annotation in Stockholm, and a sequence in Clustal. But in Stockholm
  it's a second heading if it begins `# STOCKHOLM`, or ends `# STOCKHOLM 1.0`, as after a cut.
- A FASTA file with PIR headings is refused at the first one's line, whatever else is wrong with it.
  So is an export with a name that begins `P1;` or `F1;`, as one from Clustal or from `> P1;x` may.
- A file with no residues at all is refused, whether it's opened or added.
- A heading with no name is shown as `(unnamed)`, and exported as it was. To `--add`, all such headings
  have one name, which isn't that of `>(unnamed)`.

**Editing and searching**
- Rows are shown in the tree's order, but exported in the file's. The cursor and the group stay with
  their sequences when the order changes.
- A column is left alone if it keeps its contents, even when its number changes, and that goes for a
  locked one too. So an edit may add empty columns.
- A slide is refused if a lock is in its way, and widens the alignment at either end.
- Moving, selecting and searching aren't steps to undo, and don't count as unsaved edits, so they're
  kept only by a later save. A new edit after an undo drops what could have been redone, and so does an
  `--add` that adds any.
- A motif may have dashes between its elements, but not in a count or a choice. Work that an earlier
  build saved with `x(2-4)` opens with `x(24)`, which is what that build searched for.
- A `*` counts as a residue, except to a motif when it's last in its row, apart from gaps. Then it's
  matched only by a `*` that the motif asks for, alone or in `[ ]`, and `>` holds on either side of it.
- The window has to be at least 40 columns by 8 rows.

**Realigning**
- A realignment may widen its block only if every sequence is selected. It never narrows one, and
  leaves any spare columns empty, for `z` to remove.
- An offer underlines as few residues as rule 5 allows, and none that's locked or outside the block. So
  a residue that keeps its column's number is underlined if more of the others shift past it. In a tie,
  those that go the shortest way are left unmarked.
- Merging very long rows only tries paths near the diagonal, so it can miss a huge insertion there. So
  can a fitting of over 50 million residues times columns, which looks where the most words line up.
- Work can't be saved while a realignment is running or on offer.

**Sequences that come and go**
- Columns that are selected with no group take in every sequence, so `d` is refused.
- `D` lists those aside in export order, and closes once any is brought back.
- A sequence that's aside loses its old row at any edit but a change of locks, even if a later edit
  reverses that one, and when a fitting adds a column. Only undo gives the row back.
- When several arrive together, those that still have their old rows go in first. The rest are fitted
  one by one, in export order, each to all the rows that are there by then. The cursor keeps its
  column's number.
- A residue that's fitted between two columns takes an empty one that's there, locked or not, before
  any is added.
- To `--add`, `HBA` and `hba` are two names. A sequence that's skipped for having no residues still takes
  its name, for later ones in its file.
- A hangup or a signal gives up a bringing back as soon as the sequence in hand has been fitted, even if
  it's the last. No key stops one, and keys that are typed meanwhile wait their turn.

**Saving and exporting**
- Saved work is resumed only if it began from exactly the alignment that's being opened. Otherwise the
  program stops, and says to open the work file itself or to choose another.
- `--work` is refused if FILE is already saved work, and `--seed` is refused with any FILE.
- Any change to a work file counts as damage, even a harmless one, except to the white space at its
  end. A file that holds no sequences is called damaged work if it's named `*.paw` or has traces of
  work in it.
- A save or an export asks first if its file holds anything that this run didn't read or write. That's
  all that protects a file that an earlier run added, or the sequence file of work that I open by its
  own name.
- An export to the work file is refused. Nothing about the export's path can stop a save.
- A path on the command line may go through links. But a link in the current folder that's named
  `*.paw` or `*.edited.fasta` is refused, so that it can't redirect a save or an export.
- A run that can't get a terminal saves nothing, even with `--add`.
- Quitting asks about unsaved edits, but a hangup or a signal doesn't, and drops the keys that are still
  queued. The edits are then lost only if neither the work file nor a rescue can be written, if the key
  in hand and the save take over a minute, or if a further SIGINT ends the program first.
- A rescue passes over a name that anything has, even a folder or a broken link. It waits 5 seconds
  for a file that another copy is still writing, the work file included, and then goes on to the next.

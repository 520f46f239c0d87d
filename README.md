# paw, the protein alignment workbench

Automatic alignments of proteins usually have a few ragged stretches that need mending by eye. paw is a
full-screen terminal editor for that job. You can open and close gaps, slide stretches of one sequence or
a group, find motifs, lock the columns that you trust, and have a block realigned. The score, the
conservation bars and the similarity tree follow every edit, and every change can be undone.

## A first alignment
From this folder, build the program, write a small FASTA file and open it.

    stet build
    cd tmp
    printf '>cow\nMCWYKVLAWHECFGK\n>hen\nMCWYRVLAWHECFGK\n' > demo.fa
    printf '>eel\nMCWYVLAWHDCFGK\n>fly\nMCWYKIWHDCFGK\n' >> demo.fa
    ./main demo.fa

The sequences aren't aligned yet, and the top line shows a score of 167.
1. Type `/VLAWHD` and Enter to find that motif. The cursor goes to where `eel` falls out of step.
2. Press Space to open a gap there. The score rises to 291.
3. Type `a` to select everything, and `r` to realign it. The offer scores 466, and is shown before and
   after, with the residues that move underlined. Press Enter to accept it.
4. Type `e` to export the alignment, `s` to save your work, and `q` to quit.

The export, `demo.edited.fasta`, now holds this alignment.

    >cow
    MCWYKVLAWHECFGK
    >hen
    MCWYRVLAWHECFGK
    >eel
    MCWY-VLAWHDCFGK
    >fly
    MCWYKI--WHDCFGK

In the program, `?` lists every key, and explains the scoring, alignment and tree methods.

With no file, paw invents a family to practice on, and `--seed 7` picks another. In the first one, type
`ww` to reach a ragged loop, `cww` to select it, `r` to realign it and Enter to accept. Then type
`/GxxxxGK[ST]` and Enter to find the P-loop.

## Saving and exporting
The sequence file that you open is never changed. If it's `demo.fa`, then `s` saves your work, history
included, as `demo.paw` in the current folder, and opening either file resumes it. `e` exports
`demo.edited.fasta`. To put those elsewhere, pass `--work` and `--export`. An option that's given twice,
`--add` included, is refused with exit code 2.

Saved work has a checksum, so it opens exactly as it was saved, or is refused as damaged and left as it
is. That guards against accidents, and not against forgery.

A hangup or a signal saves your edits too. If the work file can't take them, as when another copy has
saved there, they're rescued as `demo.rescued.paw` in the current folder, or else as the first free one
of `demo.rescued-2.paw`, `demo.rescued-3.paw` and so on. The closing message names the file. It's
ordinary saved work, which you open by its own name. If sequences are being fitted back just then,
that's given up within seconds, and they all stay aside.

## The files that it opens
paw reads FASTA, whether it's aligned or not, and Clustal and Stockholm. Three kinds of file are refused,
whether they're opened or added, since they would be read as something that they aren't.
- A FASTA file in which any heading begins `>P1;` or `>F1;` is PIR, which you have to convert first.
- A Stockholm file may have been cut short if it has no closing `//`, or has a second `# STOCKHOLM`
  before it.
- A file is refused if a name or a FASTA heading isn't UTF-8. Comments and annotations may hold any bytes.

## The conservation bars
A column's bar, consensus and percentage come from the share of pairs that agree, rounded down, among the
sequences that reach it. A sequence reaches from its first residue to its last, even an `X` or a `*`, as
its row stands now. So a fragment's missing ends are left out, and so is a sequence with no residues.
Identical residues count as 1, and similar ones as a half. A pair with a gap inside a sequence, or with
an unknown residue, counts as 0.

There's one exception, so that a few sequences can't make a column of gaps look well conserved. If half
or more of a column is gaps, missing ends included, every sequence is compared and every pair with a gap
counts as 0, which keeps it under 25%. To read such a column without the fragments, set them aside.

## Setting aside, bringing back and adding
`d` sets aside the selected sequences, or else the cursor's, unless no residue would remain. Until
they're back, edits, realignment, motifs, the score, the bars, the tree and the export go as if they'd
never been there. Their columns stay until you press `z`. The top line and the export's message say how
many are aside.

`D` lists them. Arrows choose, Enter brings one back, `a` brings all, and Esc closes. A sequence gets
its old row if no gap has moved and no column has come or gone since it left, not counting what you
undid. Otherwise it's fitted. Either way it has its old place in the export.

`--add FILE` fits a sequence file into whatever is opened or resumed, and says how many were added and
skipped. They're exported last, in the order given. A name is a heading's first word. A newcomer is
skipped if it has no residues, or has the name and residues of one that's in the work, aside or not, or
earlier in its file. Gaps and the residues' case don't count there. If its name is otherwise taken, paw
says which, exits with 1 and changes nothing. That run never writes the added file, and saved work
doesn't need it.

Fitting drops a sequence's own gaps, and aligns it to the rows as they stand, seeking the highest score.
It goes in even if the score falls. The other rows only gain unlocked columns of gaps, where it needs
them. Those that arrive become the group.

Locks stop none of this. A sequence takes its residues out of locked columns, and may put some in as it
arrives, which are then held like the rest. Each `d`, each bringing back and each `--add` is one unsaved
step, and undoing an add removes its sequences altogether.

## Work from earlier builds
Work that an earlier build saved still opens. If it has no checksum, it opens without that check, and
gains one when it's next saved. Work that began from a file that's now refused opens by its own name.

A build from before the checksum can't open work that has one. A build from before `d` and `--add` can't
open work whose history has a sequence being set aside, brought back or added.

## How long things take
These times were measured on a machine with four cores, and the sizes are sequences by columns.

| Job | Size | Time |
|-|-|-|
| An edit, an undo or a redo | 1,000 by 1,000 | about 80 ms |
| An edit, an undo or a redo | 5,000 by 300 | 1.3 to 2 seconds |
| Opening a file and adding 50 sequences | 1,000 by 300 | about half a second |
| Realigning everything | 100 by 500 | 3 to 4 seconds |

Much larger realignments take minutes, so Tab stops a search and offers the best so far.

## Known limits
- A fragment from a stretch that few sequences have may be fitted elsewhere, and a very long sequence
  may be fitted badly.
- Fragments that don't overlap count as 0% alike, which can push one outward in the tree.
- An empty column can make a realignment miss a gain, which it may find after `z`.
- A FASTA or Clustal file that's cut short can open without warning.
- At 20,000 sequences, each edit takes about half a minute.

## What's proved
The compiler proves the rules below for every input, where a test only tries some. `stet prove` checks
the proofs, and `stet test --scripts` runs the tests.

The rules hold whenever a command finishes. It isn't proved that each command does, or how soon. Reading
a sequence file, what an export holds and which key runs which command are only tested. A few rules also
rely on the checks in the next section.

**Hand edits**
- No edit adds, drops or reorders a sequence's residues.
- A locked column keeps the very residues that it has, and no other enters or crosses it.
- Opening a gap, closing one or sliding leaves the other sequences as they were, except that they may
  all gain or lose a gap in one column. Adding or removing empty columns changes no other column, and
  locking or unlocking changes no sequence, and no lock outside the columns that you chose.
- An edit that's refused changes nothing. Where an edit puts the residues that it's aimed at is only
  tested, and so is whether it's refused.

**Sequences that come and go**
- Aside or not, a sequence keeps its heading, its residues and its place in the order. The alignment
  that's edited and scored has just the sequences that aren't aside, in that order.
- Setting aside takes out just the sequences that it's aimed at, and changes no row and no lock.
  Bringing back returns just those that are asked for. Those that are added come last, with the headings
  and residues that were read.
- Bringing back and adding leave the rows that were there, and the locks, as they were, apart from new,
  unlocked columns in which those rows all have gaps.
- A bringing back that's given up changes nothing. That a signal makes it give up, and how soon, is only
  tested.
- Which newcomers are skipped or refused, when a sequence gets its old row, where a fitting puts its
  residues, that each new column has one of them, and where the cursor goes are only tested.

**An offer's underlines**
- The residues that are marked as moving account for the whole change. Any two others face each other
  afterward just if they did before, and are otherwise in the same order.
- Marking every residue would meet that. That as few as possible are marked, that none is unselected or
  locked, and that the marks are drawn as underlines in both views are only tested.

**Undo and saved work**
- After any number of edits, realignments and sequences that come or go, undoing goes back through the
  alignment, the sequences that are aside, the locks, the cursor and the selection as they were before
  each. Redoing goes through them as they were after each. Moving and selecting leave the history alone,
  and every step in it can be undone or redone.
- The bytes that a save produces are never refused, and give back the same sequences, aside or not, and
  the same locks, history, cursor, selection, scrolling and motif. The history always leads back to the
  alignment that the work began from. Getting those bytes to the disk and back is only tested.
- Every save has a checksum, and a file that begins with one opens only if it matches. The checksum
  notices a change to any one byte of the work inside it. Other damage is only tested, such as to the
  bytes that announce the checksum.
- A save or an export first checks that it isn't writing to the sequence file that this run opened or
  added. That the check gets those names from the command line is only tested. It doesn't protect a file
  that an earlier run added, or the sequence file of work that you open by its own name.
- A rescue writes a complete save, and only to a file that doesn't exist yet. That it happens when it's
  needed, that it saves the work on the screen, and which name it takes are only tested.

**The score, the bars and the tree**
- The score, the bars and the tree are those of the current alignment, after any edit, undo, redo or
  reopening. A realignment is offered only if it scores higher. That the score follows the help's
  definition is only tested.
- A column's percentage is its residues' agreement, divided among the pairs of sequences that reach it.
  If every sequence reaches it, or it's half gaps or more, that's divided among all the pairs. Adding up
  the agreement is only tested, and so is the color and consensus that a percentage gets.
- A column with a gap inside a sequence is never 100% conserved.
- A column that's half gaps or more, missing ends included, is under 25% conserved. Its bar is drawn red
  or gray, below a quarter of full height, with no consensus letter. That every bar is drawn, under its
  own column and at its exact height, is only tested.
- Giving two sequences a gap in the same place doesn't change their identity, and two that share
  nothing but gaps are 0% identical.
- The tree depends only on the pairs' identities, so an empty column doesn't change it. Two branches
  are joined at the mean identity of their sequences, rounded down, and so at 0% if they share nothing
  but gaps. That the most alike are joined first, the order of the rows and the drawing of the tree are
  only tested.

## What's checked as it runs
The search for a realignment isn't proved. Its answer is checked on every call, and it's proved that
none is offered without passing.
- It leaves each sequence with the same residues, in order.
- It leaves the unselected sequences and the columns on either side of the selection as they were.
- It leaves the same residues in each locked column, and moves none across one.

Two more things are checked on every call.
- A fitting has a place for each of the sequence's residues, and for each column that was there. The
  rules for bringing back and adding rely on that.
- A column's agreement is no more than if all its residues were identical. "Never 100%" and "under 25%"
  rely on that.

If a check ever fails, the command stops with an error, and its answer isn't used.

## What's only tested
- Work with bytes changed, added, lost or swapped opens as it was saved, or is refused as damaged. The
  checksum is a CRC-32, so wider damage has one chance in four billion of matching it.
- Work from an earlier build opens. It's refused if it's cut short or its parts don't fit together, but
  other damage to it can pass.
- A save survives a crash, a power cut or a second copy of the program, and asks before it replaces
  someone else's file. Neither a bad export path nor an earlier failure stops it, and a signal saves
  the edits even when the program is busy. If it can't use the work file it rescues them, even when
  several copies stop together or one is frozen. But they're lost if the command that's running and the
  save take over a minute more.
- The score, the percentages, the motif search and the merging of two profiles agree with slow, plain
  versions. The realignment as a whole is a search, and may miss the best alignment.
- On small alignments, no other fit of a sequence scores higher than the one that's found. Several are
  fitted one by one, which may miss the best for them all.
- A realignment is given the selection that's on the screen, and Enter accepts the one that's shown.
- The file formats, the keys and the rest of what's drawn are tested, and so is the example at the top.
  test/run.stet drives the built program, with up to 1,050 sequences, and with up to 35,000 columns.
- A signal stops a bringing back within seconds, which test/busy.stet times with 2,000 sequences.
- `z` takes about as long as another edit, which test/empty_columns.stet times. So does
  slow/long_sequence.stet at 1,000 by 35,000. That one is run by hand in an empty folder, with the built
  program's path in `PROGRAM`.

# paw, the protein alignment workbench

A full-screen terminal editor for protein alignments. Open and close gaps, slide stretches of one
sequence or a group, find motifs, lock the columns that you trust, and have a block realigned. The
score, the conservation bars and the similarity tree follow every edit, and everything can be undone.

    stet build                    # writes tmp/main
    tmp/main                      # practice on an invented family
    tmp/main --seed 7             # or on another
    tmp/main kinases.fasta        # FASTA (aligned or not), Clustal or Stockholm

To try it on the practice family, type `ww` to reach a ragged loop, `cww` to select it and `r` to
realign it. Tab flips between before and after, and Enter accepts. Then type `/GxxxxGK[ST]` and Enter
to find the P-loop. `?` lists every key, and explains the scoring, alignment and tree methods.

Your sequence file is never changed. `s` saves your work, history included, as `kinases.paw` in the
current folder, and opening either file resumes it. `e` exports `kinases.edited.fasta`. To put those
elsewhere, pass `--work` and `--export`.

An edit takes about 30 ms at 1,000 sequences by 1,000 columns, and nearly a second at 5,000 sequences.
Realigning all of 100 by 500 takes a few seconds. Much larger ones take minutes, so Tab stops a search
and offers the best so far.

## What's proved
- No hand edit adds, drops or reorders a sequence's residues, or changes what a locked column holds.
- Undoing a change restores the alignment and its locks exactly, and redoing it restores the change.
  Longer runs of undo and redo are only tested.
- The score that's kept for the screen is always that of the current alignment, and a realignment is
  offered only if it scores higher. That the score follows the help's definition is only tested.
- A column that's half gaps or more is under 25% conserved, and is never graded moderate or high.
- Giving two sequences a gap in the same place doesn't change their identity, and two that share
  nothing but gaps have none. Building the tree from those identities is only tested.

## What's checked as it runs
These are checked on every call, and it's proved that nothing gets through without passing.
- A realignment, an undo or a redo leaves each sequence with the same residues, in order.
- A realignment that's offered leaves the locked columns' contents, the unselected sequences and the
  columns on either side of the selection as they were.

## What's only tested
- Saved work reopens as it was left, and a damaged history is refused. A save survives a crash, a power
  cut or a second copy of the program, and never replaces the sequence file.
- The score, the percentages, the motif search and the merging of two profiles agree with slow, plain
  versions. The realignment as a whole is a search, and may miss the best alignment.
- The file formats, the keys and all that's drawn. test/run.stet drives the built program, with up to
  1,000 sequences, and with up to 35,000 columns.

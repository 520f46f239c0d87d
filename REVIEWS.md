# Reviews

## 2027-01-06, at 9089dd2

### Bug: `z` takes minutes to remove many empty columns, and a hangup then loses the edits
**Input.** One sequence as long as titin, and 999 of 300 residues, as a search for a kinase domain might
return:

    python3 -c 'for i in range(1000): print(f">s{i}\n" + "MKVWHECFAG" * (30 if i else 3500))' > hits.fa
    tmp/main hits.fa

Press `L`, then `d` to set the long one aside, and then `z` to remove the 34,700 columns that it leaves,
as README.md advises.

**Right answer.** 300 columns within seconds. On this file `d` takes 3 s, undoing the `z` takes 2 s, and
redoing it takes 0.1 s. A hangup should save the `L` and the `d`, since README.md says that a signal saves
the edits even when the program is busy.

**What it did.** The screen froze for 130 s, and Ctrl-C didn't stop it. In a second run, SIGHUP was sent 2 s
after the `z`. A minute later the program ended with "stopped: the grace period after a signal ran out",
and left neither `hits.paw` nor a rescue file. NOTES.md names that one-minute limit, but here one ordinary
key exceeds it. With random residues, `z` took 123 s at this size, 16 s with 200 sequences, and 2 s with
1,000 sequences whose longest had 5,000 residues.

### For the owner to decide
Each of these was seen, and is documented or may be deliberate.
- **A second `--add` silently replaces the first.** `abc.fa --add new.fa --add g.fa`, with one new sequence
  in each, says "Added 1 and skipped 0" and leaves out `new.fa`. Should it add both, or refuse?
- **An exact fragment can be drawn as the most distant relative.** With the rows `MKVWH-----`, `-----ECFAG`,
  `MKVWHECFAG`, `MKVWHECFAG` and `MKVWAECFAA`, the second is an exact piece of the third, yet joins last, at
  69%, outside the 80% relative. Fragments that don't overlap count as 0% alike in the mean.
- **Fragments still lower a bar once they leave half of its column empty.** Three of `MKVWHECF` and three of
  `----HECF` show 20% in column 1. This is NOTES.md's open question.
- **A FASTA or Clustal file that's cut short can open without warning.** With the ticket's `abc.fa` cut after
  `MKIW`, `c` passes for a fragment, so column 6 shows 100% and not 66%. A Clustal file that's cut between
  blocks loses columns, and one that's cut after a line of its first block loses sequences too.
- **A PIR entry is refused only if it comes first.** After a FASTA entry, the lines `>P1;x`, `some protein` and
  `MKV*` open as the residues `someproteinMKV*`. An export that begins with such a name can't be opened.
- **Work that's opened by its own name can replace its sequence file.** `a.paw --export a.fa` asks only
  "Replace what something else wrote to a.fa?", and `y` overwrites it.
- **`--add` drops saved redo steps without saying so,** and a hangup then saves that, with no key pressed.
- **Work without a checksum, as earlier builds saved it, opens with a changed residue** and no warning.
- **A very long sequence can be fitted badly without warning.** A copy of a 35,000-residue sequence that
  lacks residues 8,001 to 15,000 was fitted to three whole copies at 77% identity, not 100%. It scores
  932,025 where 1,071,840 is possible, and `r` finds nothing better.

### Tried, with no other bug found
All of it was on the built program, in a terminal.
- The percentages of the ticket's seven cases.
- 265 random sessions, with 45,000 keys and 500 offered realignments, on fragments, empty rows, `X`, `*` and
  lower case. Residues were kept, and the score and the cursor's percentage matched an independent model.
  Exports matched the saves, work reopened to the same screen, and undo led back to the original.
- Files that were doubled, joined, cut, piped in, linked, or removed or replaced while in use. Odd names for
  files and sequences. Exports to the sequence file, the work file, a pipe and a missing folder.
- Two copies on one work file, damaged work, rescues, and resizing during an offer and in the help.
- 500 editing keys at 1,000 by 1,000, which took 30 s with the save. That work reopened in 2 s.

## 2027-01-06, a second review, at d3200b2
The code is the same as above, so the `z` bug is still open.

### Bug: an offered realignment can move residues without underlining any
**Input.**

    printf '>a\nMKV---WHECF\n>b\nMKV---WHECF\n>c\nMKVWHE---CF\n' > loop.fa
    tmp/main loop.fa

Type `jjmr` to realign `c` alone. The offer makes it `MKV---WHECF`, and changes no other row or the width.

**Right answer.** `c`'s `WHE` is underlined in both views. It moves from columns 4 to 6 to columns 7 to 9,
where it faces other residues, and the screen says "Underlined residues move."

**What it did.** It showed "Score 59 → 159 (+100)  Underlined residues move." with nothing underlined in
either view. The same happened with `ar`, and when 20 residues moved 20 columns in one of five rows. The rows
and the score are right and nothing is lost, but a user who checks the marks accepts a move unseen.

### For the owner to decide
Each of these was seen, and is documented or may be deliberate.
- **Bringing many sequences back also outlasts a hangup's minute.** Of 2,000 rows of `MKVWHECFAG` × 100, set
  all but one aside, and type `iDa`. The screen froze for 141 s, where it takes 0.4 s without the `i`. With
  SIGHUP 2 s in, the program ended a minute later and saved nothing. 1,000 by 1,000 took 50 s, and 5,000 by
  300 took 66 s. Should a long fitting be one that can be stopped, as a realignment is?
- **One empty column can make `r` miss an easy gain.** With `FMAFEF----` above two of `FMAFIQ-TEF`, `mr` finds
  "nothing that scores better" than 70. Four spaces at column 5 give 84, and so does `mzr`. In 16 of 150 such
  small cases, pressing `i` first made the result worse, though the help advises `i` to give room.
- **An exact fragment of a stretch that few sequences have is fitted elsewhere.** Add `DDPPNNSG` to
  `MKVWHECFAGDDPPNNSG` and nine of `MKVWHECFAG`. It lands in columns 3 to 10, at 12% identity with its source,
  and lowers their bars. Ten random 40-residue pieces of such a tail all missed too, at 17 to 40% identity.
  Fitting seeks the highest score, which charges for each gap that a residue faces.
- **There's no limit or warning for a very large family.** 20,000 by 100 took 42 s to open, and then 38 s for
  one `L`, in 900 MB. Realigning a single column of 5,000 by 300 took 49 s to find nothing.
- **Small things.** PROSITE's `[F>]`, for a residue or the end, is refused. A Backspace key that sends Ctrl-H
  closes no gap. The tree's scale showed 49% for a mean of exactly 50%, since each join rounds down.

### Tried, with no other bug found
All of it was on the built program, in a terminal.
- What's drawn, against an independent model, on 80 random alignments: the identities, 240 bars' heights, the
  rows' order in the 68 trees without ties, and the marks and counts of 320 motifs.
- Ctrl-Z with unsaved edits, and then `fg`, `bg`, `kill`, leaving the shell or closing the terminal.
- SIGQUIT or a closed terminal in the help, the motif prompt, an offer, the `D` list, and the questions about
  quitting and replacing. Each left a work file.
- A save that hits a limit on file size, which kept the earlier save and didn't quit. Folders that were moved,
  removed or replaced while in use.
- Realigning exact end fragments of up to 5,000-residue proteins, and an offer that adds 200 columns.
- Huge and malformed motif counts, pasted text, stray bytes as keys, and terminal escapes in names.
- Saving and reopening 20,000 steps, and a 200 MB work file. Each took a second or less.

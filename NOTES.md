# Notes

## Open questions about the spec
- Does a column that keeps its contents, but gets a higher number, count as left alone? We say yes,
  since otherwise a full row could never take another gap. So an edit may add empty columns, and a
  realignment may widen its block, but only if every sequence is selected. It never narrows one.

## Rules that must always hold
1. No edit adds, drops or reorders a sequence's residues.
2. A locked column keeps its contents, whatever I edit or realign.
3. Realignment changes nothing outside my selection, and is offered only if it raises the score
   that's on the screen.
4. A column that is mostly gaps never passes for well conserved.
5. Shared gaps never make two sequences close relatives.
6. Undo takes me back through every change, exactly, and redo brings each one back.
7. Saved work reopens exactly as I left it, and saving never writes over my sequence file.

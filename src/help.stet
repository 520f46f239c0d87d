// The help screen: the keys, the colors and the methods.
import extra/term_ui as ui
import extra/tui { Run }
import ./amino { Chemistry }
import ./conservation { high_percent, moderate_percent }
import ./palette
import ./score { gap_cost, opening_cost }

const key_width = 14

pub fn show() {
  ui.panel("Help", height: :fill, () => ui.scroll("help", () => ui.column(gap: 1, () => {
    editing_keys()
    other_keys()
    colors()
    methods()
  })))
}

fn section(title: Str, body: fn()) {
  ui.column(() => {
    ui.label(title, style: palette.member)
    body()
  })
}

fn key(names: Str, action: Str) {
  ui.row(() => {
    ui.label(names, style: palette.strong, width: :fixed(key_width))
    ui.text(action, width: :fill)
  })
}

fn editing_keys() {
  section("Editing (the selected sequences, or else the cursor's)", () => {
    key("space  -", "Open a gap. The row shifts right, as far as the next lock.")
    key("x  delete", "Close the gap under the cursor. Backspace closes the one before it.")
    key(
      "< >  , .",
      "Slide the selected block, or else the stretch under the cursor. It pushes what's in its way into the nearest gap.",
    )
    key("i  z", "Add an empty column. Remove all the unlocked empty columns.")
    key("L", "Lock or unlock the selected columns, or the cursor's. They're marked #.")
    key(
      "r",
      "Realign the selection. Tab cuts a long search short, and then flips between before and after, Enter accepts and Esc rejects.",
    )
    key("u  U", "Undo. Redo.")
  })

  section("Sequences that come and go (locks don't stop them)", () => {
    key(
      "d",
      "Set aside the selected sequences, or else the cursor's. Until they're back they count for nothing, and aren't exported. Their columns stay until you press z.",
    )
    key(
      "D",
      "List those aside. Arrows choose, Enter brings one back, a brings all, and Esc closes. One gets its old row if no gap has moved and no column has come or gone since it left, not counting what you undid. Otherwise it's fitted.",
    )
    key(
      "--add FILE",
      "On the command line, this fits in that file's sequences, which are exported last. It skips one with no residues, or with a name and residues that you already have. If a name is taken by a different sequence, nothing is added. One undo removes them all.",
    )
  })

  section("Selecting", () => {
    key("v", "Start a block, and move to stretch it. Press v again to finish.")
    key("c", "The same for columns, of the group or else of every sequence.")
    key("m  t", "Put this sequence in the group, or take it out. Add its next nearest relatives.")
    key("a  esc", "Select everything. Select nothing.")
  })
}

fn other_keys() {
  section("Moving and finding", () => {
    key("arrows  hjkl", "Move by one. b and w move by ten columns.")
    key("[ ]  pgup/dn", "Move by a screen. Home and End, or 0 and $, go to the ends.")
    key("g", "Go to a column by its number.")
    key("/  n  N", "Find a motif, across any gaps. Go to the next match, or the previous.")
    key(
      "",
      `As in PROSITE, x is any residue, [ST] is either, {P} is any other, x(2,4) is two to four, and < and > are the sequence's ends. A final * is matched only by a * that you ask for, and > holds on either side of it.`,
    )
  })

  section("Files", () => {
    key("s", "Save the work, with its locks, cursor, selection, motif and history.")
    key("e", "Export the alignment as FASTA. A file that you opened or added is never changed.")
    key("q", "Quit.")
    key(
      "",
      "A hangup or a signal saves your edits, and leaves aside any sequences that were being fitted back. If the work file can't take them, look in the current folder for NAME.rescued.paw, or NAME.rescued-2.paw and so on, and open it by that name.",
    )
  })
}

fn colors() {
  section("Colors", () => {
    var runs = List<Run>()
    for kind in Chemistry.all {
      runs.push(Run { text: kind.members, style: palette.residue(kind.members[0]) })
      runs.push(Run { text: "\u{a0}{kind.title}  " })
    }

    runs.push(Run { text: "XBZJUO*", style: palette.residue('X') })
    runs.push(Run { text: "\u{a0}unknown" })
    ui.styled_text(runs)
  })
}

fn methods() {
  section(
    "The score",
    () => ui.text(
      "The score at the top right is a sum over every pair of sequences, and higher is better. Two "
        + "residues in a column get their BLOSUM62 score, or -1 if either is unknown. Two gaps get "
        + "nothing, and empty columns are skipped. A residue that faces a gap costs {gap_cost}. It costs "
        + "{opening_cost} more if the pair didn't look like that in the column before, unless the gap is at "
        + "one end of its sequence. The number in brackets is what your last change did."
    ),
  )

  section(
    "Conservation",
    () => ui.text(
      "A bar is the share of pairs that agree, among the sequences that reach that column. A sequence "
        + "reaches from its first residue to its last, even an X or a *, so a fragment's missing ends are "
        + "left out. Identical residues count as 1, and those with a positive BLOSUM62 score as a half. A "
        + "pair with a gap inside a sequence, or an unknown residue, counts as 0. But if half or more of a "
        + "column is gaps, missing ends included, every sequence is compared and every gap counts as 0, so "
        + "it stays under 25%. From {high_percent}% the bar is green and the consensus is a capital, and "
        + "from {moderate_percent}% they're yellow and lower case. Below that the bar is red, or gray if the "
        + "column is mostly gaps."
    ),
  )

  section(
    "The tree",
    () => ui.text(
      "Two sequences' identity is the share of the shorter one's known residues that are in the same "
        + "column as an identical residue of the other. Gaps don't come into it, so sharing them earns "
        + "nothing. The figure after each name is its identity with the cursor's sequence. The tree joins "
        + "the most alike first, by average linkage (UPGMA), and its scale is above it. Rows are listed in "
        + "the tree's order, so they may swap as you edit. It shows similarity, and isn't a phylogeny."
    ),
  )

  section(
    "Fitting",
    () => ui.text(
      "A sequence's own gaps are dropped, and it's aligned to the rows as they stand, by dynamic "
        + "programming for the highest score. It goes in even if the score falls, and may put residues in "
        + "locked columns. The other rows only gain unlocked columns of gaps, where it needs them. Several "
        + "are fitted one by one, in the export's order. Those that arrive become the group."
    ),
  )

  section(
    "Realignment",
    () => ui.text(
      "Each run of unlocked columns in the selection is aligned from scratch, by merging profiles with "
        + "dynamic programming, in an order that comes from shared three-letter words. Then that and your "
        + "own version are polished, by taking out each branch and fitting it back until the score stops "
        + "rising. The better one is offered only if it beats the score on the screen. It's a search, so "
        + "it may miss the very best. No residue enters or crosses a locked column. The block can widen "
        + "only if every sequence is selected, and otherwise you can give it room with i. An offer "
        + "underlines the same residues before and after, and only in the selection. Without them, and "
        + "without empty columns, the two are the same alignment."
    ),
  )
}

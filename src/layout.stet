// How the screen is shared out. Between a title and two lines of status there are one or more
// bands. Each has a ruler, the sequences, the consensus and the conservation bars.
import extra/tui
import ./alignment { Alignment }
import ./headings

pub const title_height = 1
pub const status_height = 2
pub const ruler_height = 2
pub const consensus_height = 1

// A mark before the name, and the identity with the cursor's sequence after it.
pub const mark_width = 1
pub const identity_width = 6

pub const min_columns = 40
pub const min_rows = 8

pub data Layout {
  tree_width: Int,
  name_width: Int,
  columns: Int,  // Of the alignment, in one band.
  lines: Int,    // Of sequences, in one band.
  bar_height: Int,
  bands: Int,
  list_lines: Int,  // Of sequences that are aside, whose list takes the place of the bands.
}

// Returns none if the screen is too small.
pub fn plan(sheet: Alignment, columns: Int, rows: Int) -> Layout? {
  if columns < min_columns or rows < min_rows { return none }
  tree_width = min(columns / 7, 24)
  longest = sheet.names.map(name => tui.display_width(headings.label(name))).max() else 0
  name_width = min(longest, columns / 6)

  room = rows - title_height - status_height
  bar_height = if rows >= 24 { 3 } else if rows >= 14 { 2 } else { 1 }
  trim = ruler_height + consensus_height + bar_height
  lines = min(sheet.rows.size, room - trim)
  Layout {
    tree_width,
    name_width,
    columns: columns - tree_width - mark_width - name_width - identity_width,
    lines,
    bar_height,
    bands: (room + 1) / (lines + trim + 1),
    list_lines: room,
  }
}

// Where the residues begin.
pub fn Layout.gutter(self) -> Int { @tree_width + mark_width + @name_width + identity_width }

// This includes a blank row after the band.
pub fn Layout.band_height(self) -> Int {
  ruler_height + @lines + consensus_height + @bar_height + 1
}

pub fn Layout.band_top(self, band: Int) -> Int { title_height + band * @band_height() }

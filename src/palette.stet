// The colors. Whatever a user has to find is also marked in a way that shows without color.
import extra/tui { Color, Style }
import ./amino { Chemistry }
import ./conservation { Grade }

const black = Color.numbered(16)
const white = Color.numbered(231)
const gray = Color.numbered(244)

pub const plain = Style {}
pub const strong = Style { bold: true }
pub const faint = Style { color: gray }
pub const title = Style { reverse: true }
pub const warning = Style { color: :numbered(203), bold: true }
pub const lock = Style { color: black, background: :numbered(214), bold: true }
pub const member = Style { color: :numbered(39), bold: true }
pub const found = Style { color: black, background: white, bold: true }
pub const cursor = Style { color: :numbered(196), background: white, reverse: true, bold: true }

table color_of(kind: Chemistry?) -> Color {
  some(:hydrophobic) => :numbered(111)
  some(:aromatic)    => :numbered(80)
  some(:positive)    => :numbered(210)
  some(:negative)    => :numbered(177)
  some(:polar)       => :numbered(114)
  some(:cysteine)    => :numbered(218)
  some(:glycine)     => :numbered(215)
  some(:proline)     => :numbered(185)
  none               => :numbered(250)
}

pub fn residue(cell: u8) -> Style {
  if cell == amino.gap {
    faint
  } else {
    Style { color: black, background: color_of(amino.chemistry(cell)) }
  }
}

pub fn selected(cell: u8) -> Style {
  Style { color: :numbered(18), background: color_of(amino.chemistry(cell)), reverse: true }
}

pub fn unmoved(cell: u8) -> Style {
  if cell == amino.gap { faint } else { Style { color: color_of(amino.chemistry(cell)) } }
}

pub table grade(level: Grade) -> Style {
  :high        => Style { color: :numbered(35), bold: true }
  :moderate    => Style { color: :numbered(178) }
  :low         => Style { color: :numbered(167) }
  :mostly_gaps => faint
}

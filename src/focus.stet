// Where the user is in the alignment.
import ./alignment { Alignment, Group }

// The cursor is on a sequence and not on a line of the screen, so it follows when the tree changes.
pub data Focus { sequence: Size = 0, column: Size = 0 }

pub fn Focus.fits(self, sheet: Alignment) -> Bool {
  @sequence < sheet.rows.size and @column < sheet.width()
}

// The sequences that an edit applies to.
pub fn Focus.targets(self) -> Group { Set.of([@sequence]) }

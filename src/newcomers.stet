// Decides which of a file's sequences are to be added to the work.
import ./alignment { Alignment }
import ./cells
import ./headings { name_in }
import ./roster { Roster }

pub data NameTaken { heading: Text }

fn letters_in(row: [u8]) -> List<u8> { cells.residues(row).upper_ascii() }

// Returns their positions in the file. The others are skipped.
pub fn choose(file: Alignment, roster: Roster) -> List<Int> {
  // The file that the work began from may have given several sequences one name.
  var known = Map<Text?, List<List<u8>>>()
  for place, heading in roster.names {
    known.get_or_insert(name_in(heading), []).push(letters_in(roster.rows[place]))
  }

  var chosen = List<Int>()
  for i, heading in file.names {
    letters = letters_in(file.rows[i])
    edit namesakes = known.get_or_insert(name_in(heading), [])
    if namesakes.has(letters) { continue }
    if not letters.is_empty() {
      if not namesakes.is_empty() { fail NameTaken { heading } }
      chosen.push(i)
    }

    namesakes.push(letters)
  }

  chosen
}

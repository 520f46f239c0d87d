// A sequence's heading, whose first word is its name. The rest describes it.

// Returns none for a heading with no words, as after a bare > in FASTA.
pub fn name_in(heading: Str) -> Str? { heading.words().first() }

// What the screen and the messages call the sequence. It can't stand in for the name, since a
// sequence may really be named "(unnamed)".
pub fn label(heading: Str) -> Str { name_in(heading) else "(unnamed)" }

// The command line, and the files that it names or implies.
import cli
import ./storage { Paths }

// Edits an alignment of protein sequences. With no FILE, it invents a family to practice on.
pub data Options {
  file: cli.File?,    // a FASTA, Clustal or Stockholm file, or saved work
  seed: Size?,        // which practice family to invent (default 1)
  add: cli.File?,     // a sequence file whose sequences are fitted into the work
  work: cli.File?,    // where work is saved and resumed from (default NAME.paw)
  export: cli.File?,  // where FASTA is exported (default NAME.edited.fasta)
} where file is none or seed is none, "--seed is for a practice family, so it can't go with a FILE"

pub Options is cli.Cli { file as "FILE" }

// The name that the default files are given, which is FILE's without its folder or extension.
pub fn Options.base_name(self) -> Text {
  file = @file else return "practice-{@seed else 1}"
  name = file.text().split('/').last() else file.text()
  stem = name.cut_last('.').0
  if stem.is_empty() { name } else { stem }
}

// If FILE is saved work, it's saved in place, and there's no sequence file to protect.
pub fn Options.paths(self, is_saved_work: Bool) -> Paths {
  name = @base_name()
  work = if is_saved_work { @file } else { @work }
  Paths {
    source: if is_saved_work { none } else { @file?.path() },
    added: @add?.path(),
    work: if work is some(chosen) { chosen.path() } else { "./{name}.paw" },
    export: if @export is some(chosen) { chosen.path() } else { "./{name}.edited.fasta" },
  }
}

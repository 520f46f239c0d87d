// Realigns a block, in steps that are short enough to keep the screen responsive.
//
// Locked columns split the block into runs, which are solved one by one. So no residue can enter a
// locked column, or cross one.
import ./alignment { Alignment, Span }
import ./amino { gap }
import ./document { Document }
import ./margins
import ./profile { Rows }
import ./proposal { Block, Proposal }
import ./score
import ./solver { Plan, Solver }

pub type Search {
  pub readonly block: Block,
  plan: Plan,
  draft: Alignment,
  // The last run is solved first, so that widening it doesn't move the others.
  runs: List<Span>,
  solver: Solver? = none,
  finished_gain: Int = 0,
}

pub fn Search.new(sheet: Alignment, take block: Block) -> Search {
  var runs = List<Span>(), start = block.span.start
  for chunk in sheet.locks[start..block.span.end].chunks_by(is_locked => is_locked) {
    if not chunk[0] { runs.push(Span { start, end: start + chunk.size }) }
    start += chunk.size
  }

  Search { plan: Plan(sheet.rows, block.group), block, draft: sheet, runs }
}

pub fn Search.is_done(self) -> Bool { @runs.is_empty() }

// How much the score has been raised so far.
pub fn Search.gain(self) -> Int {
  @finished_gain + (@solver.map(solver => solver.gain()) else 0)
}

pub fn Search.activity(self) -> Text {
  (done, count) = @solver.map(solver => solver.progress(@plan)) else return "starting"
  if done < count { "merging {done + 1} of {count}" } else { "polishing" }
}

// Takes steps until they add up to about this many cells of work.
pub fn Search.advance(edit self, budget: Int) {
  var spent = 0
  while spent < budget and @runs.last() is some(run) {
    if @solver is none { @solver = Solver(margins.cut_out(@draft.rows, run), @plan) }
    edit solver = @solver else panic("it was just started")
    spent += solver.step(@plan)
    if solver.is_done() {
      @finished_gain += solver.gain()
      @draft = @best_so_far()
      @solver = none
      @runs.pop()
    }
  }
}

// This can be called before the search is done.
pub fn Search.offer(self, document: Document) -> Proposal? {
  claim if result is some(offer) { proposal.may_offer(offer.sheet, document, @block) }

  best = @best_so_far()
  candidate =
    document.sheet.rearranged(best.rows, best.locks) else panic("a realignment changed a sequence")
  proposal.review(document, @block, candidate)
}

fn Search.best_so_far(self) -> Alignment {
  solver = @solver else return @draft
  run = @runs[@runs.size - 1]
  inside = padded(margins.remove(solver.best_rows()), run.end - run.start)
  var rows = copy @draft.rows, locks = copy @draft.locks
  for i, edit row in rows { row.replace_range(run.start, run.end, inside[i]) }
  locks.replace_range(run.start, run.end, List.filled(inside[0].size, false))
  @draft.rearranged(rows, locks) else panic("a realignment changed a sequence")
}

// A run never narrows, so that what follows it stays in place. Its spare columns go beside the one
// that has the most gaps, where they're least in the way.
fn padded(take rows: Rows, width: Int) -> Rows {
  spare = width - rows[0].size
  if spare <= 0 { return rows }
  residues = score.tally(rows).map(column => column.shape.residues)
  fewest = residues.min() else rows.size
  at = residues.find_where(count => count == fewest and count < rows.size) else residues.size
  for edit row in rows { row.replace_range(at, at, List.filled(spare, gap)) }
  rows
}

// Decides whether a realignment may be offered. The search is free to try anything, since only what
// passes here reaches the user.
import ./alignment { Alignment, Group, Span, has_same_locked_cells, has_same_sequences }
import ./cells { locked_cells }
import ./document { Document }
import ./score

// What the user asked to have realigned.
pub data Block { group: Group, span: Span }

pub type Proposal {
  pub readonly sheet: Alignment,
  pub readonly span: Span,  // The block's columns, which may now be more.
}

// Only the block's own rows and columns differ. It may have grown, and if it hasn't, the locks are
// where they were.
pub spec fn differs_only_in(block: Block, before: Alignment, after: Alignment) -> Bool {
  (start, end) = (block.span.start, block.span.end)
  added = after.locks.size - before.locks.size
  end <= before.locks.size
    and added >= 0
    and after.rows.size == before.rows.size
    and (added > 0 or after.locks == before.locks)
    and after.locks[..start] == before.locks[..start]
    and after.locks[end + added..] == before.locks[end..]
    and every i in 0..before.rows.size {
      after.rows[i][..start] == before.rows[i][..start]
        and after.rows[i][end + added..] == before.rows[i][end..]
        and (block.group.has(i) or after.rows[i] == before.rows[i])
    }
}

// All that a realignment promises.
pub spec fn may_offer(sheet: Alignment, document: Document, block: Block) -> Bool {
  score.total(sheet.rows) > document.analysis.score
    and has_same_sequences(document.sheet, sheet)
    and has_same_locked_cells(document.sheet, sheet)
    and differs_only_in(block, document.sheet, sheet)
}

fn is_same_outside<T: Equal + Plain>(span: Span, before: [T], after: [T]) -> Bool {
  added = after.size - before.size
  added >= 0
    and after[..span.start] == before[..span.start]
    and after[span.end + added..] == before[span.end..]
}

fn stays_in_bounds(block: Block, before: Alignment, after: Alignment) -> Bool {
  require block.span.end <= before.locks.size, after.rows.size == before.rows.size
  claim if result {
    differs_only_in(block, before, after) and has_same_locked_cells(before, after)
  }

  if not is_same_outside(block.span, before.locks, after.locks) { return false }
  if after.locks.size == before.locks.size and after.locks != before.locks { return false }
  for i, was in before.rows {
    now = after.rows[i]
    if not is_same_outside(block.span, was, now) { return false }
    if not block.group.has(i) and now != was { return false }
    if locked_cells(now, after.locks) != locked_cells(was, before.locks) { return false }
  }

  true
}

// Returns none if the candidate doesn't score higher. One that breaks any other rule is a bug.
pub fn review(document: Document, block: Block, take candidate: Alignment) -> Proposal? {
  proved require has_same_sequences(document.sheet, candidate)
  claim (result is not none) == (score.total(candidate.rows) > document.analysis.score)
  claim if result is some(offer) {
    offer.sheet == candidate and may_offer(offer.sheet, document, block)
  }

  if not stays_in_bounds(block, document.sheet, candidate) {
    panic("a realignment left its bounds")
  }

  if score.total(candidate.rows) <= document.analysis.score { return none }
  span = Span { ..block.span, end: block.span.end + candidate.width() - document.sheet.width() }
  Proposal { sheet: candidate, span }
}

// A realignment that's waiting to be accepted or rejected.
import ./document { recorded }
import ./moves { Moved }
import ./proposal { Proposal }
import ./workspace { Workspace }

pub data Comparison {
  after: Workspace,  // The work as it will be if this is accepted.
  moved: Frozen<Moved>,
  shows_before: Bool = false,
}

pub fn Comparison.new(before: Workspace, offer: Proposal) -> Comparison {
  // What's shown as the result is the offer, and it's one step to undo.
  claim result.after.document.sheet.rows == offer.sheet.rows
    and result.after.document.sheet.locks == offer.sheet.locks
  claim recorded(
    before.document.value, result.after.document.value, before.focus, result.after.focus,
  )

  claim moves.accounts_for(result.moved.value, before.document.sheet, offer.sheet)

  var after = copy before
  after.accept(offer)
  moved = moves.between(before.sheet(), offer.sheet, before.focus.targets(before.sheet()))
  Comparison { after, moved: Frozen.of(moved) }
}

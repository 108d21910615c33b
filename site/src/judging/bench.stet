// The plans that the reader has sent to be judged.
import storage
import ../design/draft
import ../rules/batch { BatchNumber, practice_number }
import ../rules/ledger { Entry, Ledger }

pub var ledger: Ledger? = none

// A number always gives the same batch, so this is saved, or a reload would seal an opened one
// again.
live last_seen =
  storage.slot<BatchNumber>("last-sealed-batch", practice_number, shows_notice: false)

// How the plan on the board did, if it has been judged.
pub live current: Entry? = @ledger?.entry_for(draft.plan)

pub fn judge_draft() {
  if edit @ledger is some(open) {
    open.add(draft.plan)
  } else {
    @ledger = Ledger(draft.plan, @last_seen.value)
    remember_batch()
  }
}

pub fn redraw() {
  if edit @ledger is some(open) { open.redraw(@last_seen.value) }
  remember_batch()
}

fn remember_batch() {
  number = @ledger?.batch_number() else return
  @last_seen.set(number)
}

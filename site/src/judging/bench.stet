// The plans that the reader has sent to be judged, which her browser keeps for all its tabs.
import storage
import ../design/draft
import ../rules/batch { practice_number }
import ../rules/goals { Promise }
import ../rules/ledger { Entry, Ledger, SavedLedger }
import ../rules/plan { Plan }
import ../rules/seal

live slot = storage.slot<SavedLedger?>(
  "judged-plans",
  none,
  shows_notice: false,
  on.outside_change: @ledger = reopened(),
)

// This isn't a live value of the slot, since every change would then judge all the plans again.
pub var ledger: Ledger? = reopened()

// How the plan on the board did, if it has been judged.
pub live current: Entry? = @ledger?.entry_for(draft.plan)
pub live verdict: Promise? = @ledger?.verdict_on(draft.plan)

pub fn judge_draft() {
  change_and_save(() => {
    if edit @ledger is some(open) {
      open.add(draft.plan)
    } else {
      @ledger = Ledger(draft.plan, seal.draw(practice_number))
    }
  })
}

pub fn remove(plan: Plan) {
  change_and_save(() => @ledger = @ledger.take()?.without(plan))
}

pub fn redraw() {
  change_and_save(() => {
    if edit @ledger is some(open) { open.redraw(seal.draw(open.batch_number())) }
  })
}

fn change_and_save(change: fn()) {
  // A tab that was asleep may have missed another's change, and mustn't save over it.
  @slot.read_again()
  change()
  @slot.set(@ledger?.saved())
}

fn reopened() -> Ledger? { @slot.value?.reopen() }

// The plans that the reader has sent to be judged, which her browser keeps for all its tabs.
import browser
import storage
import ../design/draft
import ../rules/batch { practice_number }
import ../rules/goals { Promise }
import ../rules/ledger { Entry, Ledger, SavedLedger }
import ../rules/plan { Plan }
import ../rules/seal

const storage_key = "judged-plans"

// A slot whose save has failed stops hearing other tabs. So one slot does the saving, and another,
// which never saves, always has what the browser holds.
live saver = storage.slot<SavedLedger?>(storage_key, none, shows_notice: false)
live stored = storage.slot<SavedLedger?>(storage_key, none, on.outside_change: show_stored())

// This isn't a live value of the slot, since every change would then judge all the plans again.
pub var ledger: Ledger? = reopened()

pub live has_unsaved_changes = @ledger?.saved() != @stored.value

// How the plan on the board did, if it has been judged.
pub live current: Entry? = @ledger?.entry_for(draft.plan)
pub live verdict: Promise? = @ledger?.verdict_on(draft.plan)

// A slot doesn't report saves that leave the table as it was, as when another tab locks a plan and
// removes it while this one is asleep.
task hear_every_save {
  window.on_storage(event => {
    if event.key == storage_key {
      @stored.read_again()
      show_stored()
    }
  })

  await sleep(forever)
}

pub fn judge_draft() {
  change_and_save(() => {
    if edit @ledger is some(open) {
      open.add(draft.plan)
    } else {
      @ledger = Ledger(draft.plan, seal.draw(practice_number))
    }
  })
}

pub fn remove(plan: Plan) {
  change_and_save(() => @ledger = @ledger.take()?.without(plan))
}

pub fn redraw() {
  change_and_save(() => {
    if edit @ledger is some(open) { open.redraw(seal.draw(open.batch_number())) }
  })
}

fn change_and_save(change: fn()) {
  // A tab that was asleep may have missed another's change, and mustn't save over it.
  @stored.read_again()
  change()
  @saver.set(@ledger?.saved())
  @stored.read_again()
}

// Whichever tab saved it, the stored table takes the place of any changes that weren't saved.
fn show_stored() {
  if @has_unsaved_changes { @ledger = reopened() }
}

fn reopened() -> Ledger? { @stored.value?.reopen() }

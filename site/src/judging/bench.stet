// The plans that the reader has sent to be judged, and each way that she can change them.
import ../design/draft
import ../rules/batch { practice_number }
import ../rules/goals { Promise }
import ../rules/ledger { Entry, Ledger }
import ../rules/plan { Plan }
import ../rules/seal
import ./shelf { shelf }

live stored = shelf(on.save: show_saved_table())

// The table that this tab shows. It isn't a live value of the saved one, since that save may fail,
// and since every change would then judge all the plans again.
pub var ledger: Ledger? = @stored.table?.reopen()

// When another tab saves, this is true only until `show_saved_table` has run. So if it lasts, it's
// this tab's own save that failed.
pub live differs_from_saved = @ledger?.saved() != @stored.table

// How the plan on the board did, if it has been judged.
pub live current: Entry? = @ledger?.entry_for(draft.plan)
pub live verdict: Promise? = @ledger?.verdict_on(draft.plan)

// The rule for tabs: when another tab saves, this tab shows that table, and drops any change that
// it couldn't save. Until then, its unsaved changes stay, and are saved with its next change.
fn show_saved_table() {
  if @differs_from_saved { @ledger = @stored.table?.reopen() }
}

fn change_and_save(change: fn()) {
  // A tab that was asleep may have missed another's save, and mustn't save over it.
  @stored.catch_up()
  change()
  @stored.save(@ledger?.saved())
}

pub fn judge_draft() {
  change_and_save(() => {
    if edit @ledger is some(open) {
      open.add(draft.plan)
    } else {
      @ledger = Ledger(draft.plan, seal.draw(practice_number))
    }
  })
}

pub fn remove(plan: Plan) {
  change_and_save(() => @ledger = @ledger.take()?.without(plan))
}

pub fn redraw() {
  change_and_save(() => {
    if edit @ledger is some(open) { open.redraw(seal.draw(open.batch_number())) }
  })
}

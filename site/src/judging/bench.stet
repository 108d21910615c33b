// The plans that the reader has sent to be judged.
import ../design/draft
import ../rules/batch { practice_number }
import ../rules/goals { Promise }
import ../rules/ledger { Entry, Ledger }
import ../rules/plan { Plan }
import ../rules/seal

pub var ledger: Ledger? = none

// How the plan on the board did, if it has been judged.
pub live current: Entry? = @ledger?.entry_for(draft.plan)
pub live verdict: Promise? = @ledger?.verdict_on(draft.plan)

pub fn judge_draft() {
  if edit @ledger is some(open) {
    open.add(draft.plan)
  } else {
    @ledger = Ledger(draft.plan, seal.draw(practice_number))
  }
}

pub fn remove(plan: Plan) {
  @ledger = @ledger.take()?.without(plan)
}

pub fn redraw() {
  if edit @ledger is some(open) { open.redraw(seal.draw(open.batch_number())) }
}

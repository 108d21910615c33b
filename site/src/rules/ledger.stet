// The plans that have been locked, and how they did on a batch that none was tuned on.
import json { Json }
import ./batch { Batch, BatchNumber, SealedNumber, practice_number }
import ./goals { Promise }
import ./plan { Plan, ShortPlan }
import ./report { Report }

// A plan is blind if it was locked before any result from the ledger's batch had been seen.
pub data Entry { plan: ShortPlan, report: Report, is_blind: Bool }

pub type Ledger { batch: Batch, pub readonly entries: List<Entry> }
  // Nothing is judged on the practice batch, and all the plans are judged on the same studies.
  claim @batch.number > practice_number
  claim every entry in @entries { entry.report == Report.of(entry.plan, @batch) }
  // There's always a plan, and none is there twice.
  claim @entries.size >= 1
  claim every later in 0..@entries.size {
    every earlier in 0..later { @entries[earlier].plan != @entries[later].plan }
  }

// The first batch isn't drawn until there's a plan to judge.
pub fn Ledger.new(first: ShortPlan, number: SealedNumber) -> Ledger {
  claim result.batch.number == number
  claim result.entries.size == 1 and result.entries[0].plan == first and result.entries[0].is_blind
  claim every plan: Plan { (result.verdict_on(plan) is not none) == (plan == first) }

  batch = Batch(number)
  entry = judge(first, batch, true)
  Ledger { batch, entries: [entry] }
}

pub fn Ledger.batch_number(self) -> BatchNumber { @batch.number }

pub fn Ledger.entry_for(self, plan: Plan) -> Entry? {
  claim (result is none) == every entry in @entries { entry.plan != plan }
  claim if result is some(entry) { @entries.has(entry) and entry.plan == plan }

  @entries.first_where(entry => entry.plan == plan)
}

// What the open batch says of a plan's false alarms. It has no say on one that it may have shaped.
pub fn Ledger.verdict_on(self, plan: Plan) -> Promise? {
  claim if result is some(verdict) {
    verdict == Promise.given(Report.of(plan, @batch).false_alarms())
  }

  entry = try @entry_for(plan)
  if not entry.is_blind { return none }
  Promise.given(entry.report.false_alarms())
}

// A new plan meets the same studies as the others, whose results may have shaped it.
pub fn Ledger.add(edit self, plan: ShortPlan) {
  claim @batch == old @batch
  claim if old @entries.any(entry => entry.plan == plan) {
    @entries == old @entries
  } else {
    @entries == old @entries + [Entry { plan, report: Report.of(plan, @batch), is_blind: false }]
  }

  // While a batch is open, no plan gains a verdict or loses one, whatever is locked.
  claim every any_plan: Plan { @verdict_on(any_plan) == (old self).verdict_on(any_plan) }

  if @entry_for(plan) is none { @entries.push(judge(plan, @batch, false)) }
}

// Gives none if no other plan is left. The batch has been seen, so it goes with its last plan.
pub fn Ledger.without(take self, plan: Plan) -> Ledger? {
  claim (result is none) == every entry in @entries { entry.plan == plan }
  claim if result is some(rest) {
    rest.batch == @batch and rest.entries == @entries.filter(entry => entry.plan != plan)
  }

  entries = @entries.filter(entry => entry.plan != plan)
  if entries.is_empty() { return none }
  Ledger { ..self, entries }
}

// Judges every plan again, on a batch that the reader hasn't seen.
pub fn Ledger.redraw(edit self, number: SealedNumber) {
  proved require number > @batch.number
  claim @batch.number == number
  claim @entries.size == old @entries.size
  claim every i, entry in @entries { entry.is_blind and entry.plan == old @entries[i].plan }

  // Every plan that was locked before this batch was opened has a verdict, and no other does.
  claim every plan: Plan {
    (@verdict_on(plan) is not none) == old @entries.any(entry => entry.plan == plan)
  }

  batch = Batch(number)
  @entries = @entries.map(entry => judge(entry.plan, batch, true))
  @batch = batch
}

// What's kept between visits. The studies and the figures follow from it, so they aren't kept.
pub type SavedLedger { batch_number: SealedNumber, entries: List<SavedEntry> }
  claim @entries.size >= 1
  // allow(slow-guard): plans are locked by hand, and judging one costs far more than comparing it.
  claim every later in 0..@entries.size {
    every earlier in 0..later { @entries[earlier].plan != @entries[later].plan }
  }

data SavedEntry { plan: ShortPlan, is_blind: Bool }

pub SavedLedger is Json

pub fn Ledger.saved(self) -> SavedLedger {
  SavedLedger {
    batch_number: @batch.number,
    entries: @entries.map(entry => SavedEntry { plan: entry.plan, is_blind: entry.is_blind }),
  }
}

pub fn SavedLedger.reopen(self) -> Ledger {
  batch = Batch(@batch_number)
  entries = @entries.map(entry => judge(entry.plan, batch, entry.is_blind))
  Ledger { batch, entries }
}

// Removing a plan forgets it, and never changes another plan's figures or verdict.
pub proof fn removing_spares_the_others(ledger: Ledger, removed: Plan, other: Plan) {
  require other != removed

  spec rest = ledger.without(removed)
  claim rest?.entry_for(removed) is none
  claim rest?.entry_for(other) == ledger.entry_for(other)
  claim rest?.verdict_on(other) == ledger.verdict_on(other)
}

// A ledger that's saved as text comes back with its batch, and with each plan in its place, with
// its figures and its mark of a peek.
pub proof fn reopening_changes_nothing(ledger: Ledger) {
  spec saved = ledger.saved()
  claim json.try_decode<SavedLedger>(json.encode(saved)) == saved
  claim saved.reopen().batch == ledger.batch
  claim saved.reopen().entries == ledger.entries
}

fn judge(plan: ShortPlan, batch: Batch, is_blind: Bool) -> Entry {
  Entry { plan, report: Report.of(plan, batch), is_blind }
}

// Chapter four, in which a plan is locked and tried on studies that it has never met.
import icons { Icon }
import ../design/draft
import ../rules/plan { Plan }
import ../wording { plan_text }
import ./bench
import ./ruling { Ruling }
import ./scoreboard { Scoreboard }

const new_batch_label = "Open a new sealed batch"

pub view JudgingChapter() {
  // There's one button for a new batch. It's under "No verdict yet" while the plan on the board is
  // waiting for a verdict, and otherwise beside the note on the batch.
  live is_waiting = bench.current is not none and bench.verdict is none

  <section id="judge" class="chapter">
    <header class="prose">
      <p class="kicker">"4 · Judge"</p>
      <h2>"Don’t mark your own homework"</h2>
      <p>
        "Adjusting a plan until the practice batch looks good is stopping while ahead all over again, since the plan comes to fit that batch’s luck. For a fair test, lock it, and open a "
        <b>"sealed batch"</b>
        " of 10,000 studies that it has never met."
      </p>
    </header>
    <div class="envelope">
      <div class="plan">
        <p class="kicker">"Your plan"</p>
        <p>{plan_text(draft.plan)}</p>
      </div>
      <div id="ruling" tabindex="-1" role="status">
        if bench.current is some(entry) {
          <Ruling
            practice={draft.report}
            sealed={entry.report}
            verdict={bench.verdict}
            has_floors={entry.plan.has_floors()}
          >
            if @is_waiting {
              <button class="primary" on.click={judge_afresh()}>{new_batch_label}</button>
            }
          </Ruling>
        } else {
          <button class="primary lock" on.click={judge()}>
            <Icon name={icons.lock}/>"Lock this plan and judge it"
          </button>
        }
      </div>
      if bench.ledger is some(ledger) {
        <Freshness
          batch_number={ledger.batch_number()}
          is_blind={ledger.entries.all(entry => entry.is_blind)}
        >
          if not @is_waiting {
            <button on.click={bench.redraw()}>{new_batch_label}</button>
          }
        </Freshness>
      }
    </div>
    if bench.differs_from_saved {
      <p class="alert warning" role="alert">
        "This browser wouldn’t save your latest changes, so a reload or another tab may undo them."
      </p>
    }
    if bench.ledger is some(ledger) {
      <Scoreboard entries={ledger.entries} on.remove={remove(value)}/>
    }
  </section>
}

fn judge() {
  bench.judge_draft()
  Window.focus("ruling")
}

// The button goes when the verdict comes, so the focus moves on to the ruling.
fn judge_afresh() {
  bench.redraw()
  Window.focus("ruling")
}

// The table takes the focus from a removed row. But the table may go too, or be pulled up out of
// sight as the plan's ruling goes.
fn remove(plan: Plan) {
  bench.remove(plan)
  if bench.ledger is none or plan == draft.plan { Window.focus("ruling") }
}

view Freshness(batch_number: Int, is_blind: Bool, children: view()) {
  <div class="freshness" class.stale={not is_blind}>
    <p>
      if is_blind {
        "Sealed batch {batch_number.with_commas()} was opened after every plan here was locked. (Opening batches until one pleases you would be stopping while ahead, too.)"
      } else {
        <b>"You’ve peeked. "</b>
        "You had seen sealed batch {batch_number.with_commas()} before locking a plan, so it may have shaped that plan. A new batch judges them all afresh."
      }
    </p>
    children()
  </div>
}

// Chapter one, in which the reader runs a trial and may stop it.
import ../charts/chart { Bar, Chart, Dot }
import ../charts/scale { path_through }
import ../rules/plan { usual_threshold }
import ../rules/study { last_week, patients_by }
import ../rules/trial { Decision, Trial, Verdict }
import ../wording { minutes_text, trial_p_text, z_text }
import ./desk
import ./scrolling { Track }
import ./story

pub view TrialChapter() {
  <section id="peek" class="chapter">
    <header class="prose">
      <p class="kicker">"1 · Peek"</p>
      <h2>"You’re in charge of a trial"</h2>
      <p>
        "It tests a new sleeping pill. Ten patients join each week for 40 weeks, and half of them get a placebo. "
        "Nobody has told you not to look at the results as they come in."
      </p>
      <p>
        "The line you’ll see is the " <b>"z-score"</b>
        ", which is how far ahead the pill is, in standard errors. At 1.96 it’s “significant”, with p < 0.05. "
        <b>"Stop whenever you’re convinced, or give up if it looks hopeless."</b>
      </p>
    </header>
    <Track><Stage trial={desk.trial}/></Track>
  </section>
}

fn next_week() {
  desk.advance_to(desk.trial.week + 1)
  after_press()
}

fn stop(decision: Decision) {
  desk.stop(decision)
  after_press()
}

fn start_another() {
  desk.start_another()
  Window.focus("next-week")
  scrolling.keep_up()
}

// The buttons go when the trial ends, so the focus moves on to the verdict.
fn after_press() {
  if desk.trial.is_over() { Window.focus("verdict") }
  scrolling.keep_up()
}

view Stage(trial: Trial) {
  <div class="stage">
    <div class="evidence">
      <Readout trial={trial}/>
      <TrialChart trial={trial}/>
    </div>
    <div class="panel">
      if trial.verdict() is some(verdict) {
        <Reveal trial={trial} verdict={verdict}/>
        if desk.is_first_trial {
          <p class="note">
            "We picked this first trial because it’s tempting. From here on they’re drawn at random, and a coin decides whether the pill works."
          </p>
        } else {
          <Record/>
        }
        <button on.click={start_another()}>"Run another trial"</button>
      } else {
        <p class="kicker">"Around the unit"</p>
        <p class="gossip">{story.gossip(trial.score())}</p>
        <div class="actions">
          <button
            class="primary stop"
            class.tempting={trial.score() >= usual_threshold}
            on.click={stop(:victory)}
          >
            "Stop and declare victory"
          </button>
          <button on.click={stop(:giving_up)}>"Give up on this pill"</button>
          <button id="next-week" on.click={next_week()}>"Next week"</button>
        </div>
        <p class="note hint">"↓ Scroll to let the weeks go by"</p>
      }
    </div>
  </div>
}

view Readout(trial: Trial) {
  <dl class="readout">
    <div><dt>"Week"</dt><dd>"{trial.week}" <small>" of {last_week}"</small></dd></div>
    <div><dt>"Patients"</dt><dd>"{patients_by(trial.week)}"</dd></div>
    <div><dt>"Extra sleep"</dt><dd>{minutes_text(trial.minutes_gained())}</dd></div>
    <div class.significant={trial.score() >= usual_threshold}>
      <dt>"p-value"</dt><dd>{trial_p_text(trial.score())}</dd>
    </div>
  </dl>
}

view TrialChart(trial: Trial) {
  <Chart label="Your trial’s evidence, which is z = {z_text(trial.score())} in week {trial.week}">
    view lines() {
      if trial.hindsight() is some(study) { <path class="unseen" d={path_through(study.scores)}/> }
      <path class="seen" d={path_through(trial.scores_so_far())}/>
    }
    <Bar score={usual_threshold} label="Significant: z ≥ 1.96"/>
    <Dot class="now" week={trial.week} score={trial.score()}/>
  </Chart>
}

view Reveal(trial: Trial, verdict: Verdict) {
  has_given_up = trial.decision == :giving_up

  <div class="reveal {verdict.name}" id="verdict" tabindex="-1" role="status">
    <p class="kicker">
      match trial.decision {
        some(:victory) => "Stopped in week {trial.week}"
        some(:giving_up) => "Given up in week {trial.week}"
        none => "Ran all {last_week} weeks"
      }
    </p>
    <h3>{story.headline(verdict, has_given_up)}</h3>
    <p>{story.truth(verdict)}</p>
    if trial.is_stopped() and trial.hindsight() is some(study) {
      <p class="hindsight">
        "You {if has_given_up { "gave up" } else { "stopped" }} at z = {z_text(trial.score())}. The dotted line is what you’d have seen next, ending at z = {z_text(study.score(last_week))}."
      </p>
    }
  </div>
}

view Record() {
  <ul class="record" aria-label="Your trials so far">
    for verdict in Verdict.all {
      <li>"{story.label(verdict)} " <b>"{desk.verdicts.count(other => other == verdict)}"</b></li>
    }
  </ul>
}

// Chapter two, in which the habit of peeking meets thousands of pills that do nothing.
import ../charts/chart { Bar, Chart }
import ../charts/crowd { CrowdLines, CrowdWins }
import ../charts/scale { path_through, percent_across }
import ../practice
import ../rules/estimate { Estimate }
import ../rules/goals { Promise }
import ../rules/outcome { weeks_run }
import ../rules/pace { Pace }
import ../rules/plan { Threshold }
import ../rules/study { Score, Study }
import ../trial/desk
import ../wording { z_text }
import ./habit
import ./wall { Wall }

const studies_drawn = 120

pub view HabitChapter() {
  <section id="repeat" class="chapter">
    <header class="prose">
      <p class="kicker">"2 · Repeat"</p>
      <h2>"Now do that 5,000 times, with pills that do nothing"</h2>
      <p>
        "A useless pill reaches p < 0.05 one time in 20, and half of those times it looks harmful. So it should be crowned "
        <b>"one time in 40"</b>
        ", or 2.5%. But that promise is for a single look. A wandering line gets a new chance to be lucky each time that you check, and stopping keeps the luck."
      </p>
    </header>
    <div class="experiment">
      <div class="controls">
        <Count/>
        <Paces/>
      </div>
      <Sample/>
    </div>
    <Wall/>
    if desk.convincing_score is some(score) and habit.own_threshold is some(threshold) {
      <OwnHabit score={score} threshold={threshold}/>
    }
  </section>
}

view Count() {
  live rate = habit.false_victories(habit.pace, habit.threshold)

  <div class="count" role="status">
    <p><b>{@rate.count.with_commas()}</b> " false victories"</p>
    <p class="note">
      "in {@rate.out_of.with_commas()} studies, for an estimated rate of {@rate.text()} (95% interval {@rate.interval_text()})"
    </p>
  </div>
}

view Paces() {
  live rates = Pace.all.map(pace => habit.false_victories(pace, habit.threshold))
  live longest = max(16.0, @rates[Int(Pace.weekly)].percent())

  <fieldset class="paces">
    <legend>
      <span>"How often do you look?"</span> <span class="note">"Estimated rate"</span>
    </legend>
    for pace in Pace.all {
      <PaceRow pace={pace} rate={@rates[Int(pace)]} longest={@longest}/>
    }
  </fieldset>
}

view PaceRow(pace: Pace, rate: Estimate, longest: F64) {
  <label class="pace">
    <input
      type="radio"
      name="pace"
      value={pace.name}
      checked={habit.pace == pace}
      on.change={habit.choose_pace(pace)}
    />
    <span>{pace.label}</span>
    <span class="length"><span style.width="{100.0 * rate.percent() / longest}%"></span></span>
    <b>{rate.text()}</b>
  </label>
}

view Sample() {
  live studies = practice.batch.useless[..studies_drawn].list()

  <figure>
    <Chart label="The first {studies_drawn} studies of useless pills, each ending where it was stopped">
      view lines() {
        <CrowdLines studies={@studies} drug={:useless} plan={habit.plan}/>
        if habit.followed is some(index) { <Followed study={practice.batch.useless[index]}/> }
      }
      for look in habit.plan.looks key look.week {
        <span class="glance" style.left="{percent_across(look.week)}%"></span>
      }
      <Bar score={habit.threshold} label="z ≥ {z_text(habit.threshold)}"/>
      <CrowdWins studies={@studies} drug={:useless} plan={habit.plan}/>
    </Chart>
    <figcaption class="note">
      "The first {studies_drawn} of the studies. Each stops at the first look that finds it over the line."
    </figcaption>
  </figure>
}

view Followed(study: Study) {
  <path class="cut-short" d={path_through(study.scores)}/>
  <path class="followed" d={path_through(study.scores[..weeks_run(habit.plan, study)])}/>
}

view OwnHabit(score: Score, threshold: Threshold) {
  live rate = habit.false_victories(:weekly, threshold)

  <aside class="own">
    <p>
      <b>"And your own habit? "</b>
      "You stopped at z = {z_text(score)}. Looking every week and stopping at z ≥ {z_text(threshold)} would crown an estimated {@rate.text()} of useless pills. "
      {finding(@rate)}
    </p>
    <label>
      <input
        type="checkbox"
        role="switch"
        checked={habit.uses_own_threshold}
        on.change={habit.use_own_threshold(checked)}
      />
      "Use my threshold"
    </label>
  </aside>
}

fn finding(rate: Estimate) -> Str {
  match Promise.given(rate) {
    :broken => "That breaks the promise of 2.5%."
    :probably_broken => "That probably breaks the promise of 2.5%."
    :too_close_to_tell => "That’s too close to 2.5% to tell, from this many studies."
    :probably_kept =>
      "That probably keeps the promise of 2.5%, but only if you’d chosen so high a bar beforehand."
    :kept => "That keeps the promise of 2.5%, but only if you’d chosen so high a bar beforehand."
  }
}

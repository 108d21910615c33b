// Chapter three, in which the reader plans her looks and sees what each choice costs.
import icons { Icon }
import ../rules/presets { Preset, preset_of }
import ./board { Board }
import ./draft
import ./gauges { Gauges }
import ./outcomes { Outcomes }
import ./schedule { Schedule }
import ./sharing { ShareButton }

pub view DesignChapter() {
  <section id="plan" class="chapter">
    <header class="prose">
      <p class="kicker">"3 · Plan"</p>
      <h2>"Looking is fine, if you pay for it"</h2>
      <p>
        "There’s a good reason to look early: if a pill works, patients shouldn’t wait for it. So here are 5,000 more studies, of pills that really give 20 minutes of extra sleep. With the useless ones, they make up your "
        <b>"practice batch"</b>
        "."
      </p>
      <p>
        <b>"Drag the looks along the timeline, and raise their thresholds."</b>
        " Higher ones stop the false alarms, but make you slower to see a real effect, and likelier to miss it."
      </p>
      <p>
        "Any look but the last can also have a " <b>"floor"</b>
        ". A study that’s below it is given up there. That saves weeks on useless pills, and loses a few good ones that started badly."
      </p>
      <p>
        <b>"Floors don’t bind."</b>
        " A committee may overrule one and carry on, so the promise of 2.5% mustn’t lean on them. False alarms are counted, tuned and judged as if every floor were overruled. Every other figure obeys the floors. Can you meet all four goals at once?"
      </p>
    </header>
    <div class="workbench">
      <Presets/>
      <figure>
        <Board/>
        <Legend/>
      </figure>
      <Tools/>
      <div class="gauges"><Gauges report={draft.report} has_floors={draft.plan.has_floors()}/></div>
    </div>
    <Outcomes report={draft.report}/>
    <Schedule/>
  </section>
}

view Presets() {
  live current = preset_of(draft.plan)

  <div class="presets" role="group" aria-label="Plans to start from">
    <span class="note">"Start from"</span>
    for preset in Preset.all {
      <button class="small" aria-pressed={@current == preset} on.click={draft.adopt(preset.plan())}>
        {preset.label}
      </button>
    }
  </div>
}

view Legend() {
  <figcaption class="legend note">
    <span class="floor-hint">"↑ Add or remove a look’s floor"</span>
    <span>"{board.studies_drawn} studies of each kind:"</span>
    <span class="key false-alarm">"useless, crowned"</span>
    <span class="key dropped">"useless, dropped"</span>
    <span class="key found">"working, found"</span>
    <span class="key missed">"working, missed"</span>
  </figcaption>
}

view Tools() {
  <div class="tools">
    <div class="row">
      <button class="primary" on.click={draft.tune()}>
        <Icon name={icons.arrow_up_down}/>"Tune to 2.5%"
      </button>
      <button disabled={draft.is_full} on.click={draft.add_look(draft.plan.suggested_look())}>
        <Icon name={icons.plus}/>"Add a look"
      </button>
      <button class="ghost" disabled={not draft.can_undo} on.click={draft.undo_change()}>
        <Icon name={icons.undo_2}/>"Undo"
      </button>
      <ShareButton/>
    </div>
    if preset_of(draft.plan) is some(preset) {
      <p class="about"><b>"{preset.label}: "</b>{about(preset)}</p>
    }
    <p id="board-help" class="note">
      "Tuning moves all the thresholds together until false alarms just meet their goal. "
      "Click the chart to add a look there. The arrow keys move a look, F gives it a floor, and Delete removes it. The final look stays in week 40."
    </p>
    <p id="floor-help" class="note">
      "The + under a look gives it a floor, which is a blue square. Drag that up or down, or use the arrow keys. The × or Delete removes it."
    </p>
  </div>
}

table about(preset: Preset) -> Str {
  :naive          => "each look is treated as if it were the only one."
  :single         => "the fewest missed effects for a 2.5% risk, but never an early answer."
  :pocock         => "one raised threshold for every look. It’s quick, and it misses more."
  :obrien_fleming => "very strict at first, so that the final look is hardly changed."
  :haybittle_peto => "stop early only for p ≈ 0.001, and leave the final look as it was."
  :with_floors    => "the same thresholds, but most useless pills are given up early, and a few good ones too."
}

// How the plan on the board did on the sealed batch, beside how it did in practice.
import ../rules/estimate { Estimate }
import ../rules/goals { Promise }
import ../rules/report { Report }
import ../wording { length_text, overruled_text }

// `children` goes under the verdict, or under the words that stand in for one.
pub view Ruling(
  practice: Report,
  sealed: Report,
  verdict: Promise?,
  has_floors: Bool,
  children: view(),
) {
  <div class="ruling">
    <div class="finding">
      if verdict is some(promise) {
        <h3>{finding(promise)}</h3>
        if promise is :probably_kept | :probably_broken {
          <p>
            "By luck alone, a plan that’s exactly at 2.5% would be told this on about one batch in 40."
          </p>
        }
      } else {
        <h3>"No verdict yet: you had seen this batch before you locked this plan."</h3>
      }
      children()
    </div>
    if has_floors {
      <p class="on-floors">
        <b>"Floors don’t bind, so they can’t help a verdict. "</b>
        "{overruled_text(sealed)} Both are estimates, and every other figure obeys the floors."
      </p>
    }
    <div class="rates">
      <Comparison
        title="False alarms"
        tone="false-alarm"
        practice={practice.false_alarms()}
        sealed={sealed.false_alarms()}
      />
      <Comparison
        title="Missed effects"
        tone="missed"
        practice={practice.missed_effects()}
        sealed={sealed.missed_effects()}
      />
      <Comparison
        title="Early answers"
        tone="found"
        practice={practice.early_answers()}
        sealed={sealed.early_answers()}
      />
      <Length
        title="Time to answer"
        tone="found"
        pill="works"
        practice={practice.time_to_answer()}
        sealed={sealed.time_to_answer()}
      />
      <Length
        title="Time on a useless pill"
        tone="given-up"
        pill="does nothing"
        practice={practice.time_on_useless()}
        sealed={sealed.time_on_useless()}
      />
    </div>
  </div>
}

fn finding(promise: Promise) -> Str {
  match promise {
    :broken => "This plan breaks the promise of 2.5% false alarms."
    :probably_broken => "This plan probably breaks the promise of 2.5% false alarms."
    :too_close_to_tell => "This plan’s false alarms are consistent with 2.5%."
    :probably_kept => "This plan probably keeps false alarms under 2.5%."
    :kept => "This plan keeps false alarms under 2.5%, with room to spare."
  }
}

view Comparison(title: Str, tone: Literal, practice: Estimate, sealed: Estimate) {
  <div class="rate {tone}">
    <h4>"{title}, estimated"</h4>
    <p class="figure">{sealed.text()}</p>
    <p class="note">
      "{sealed.count.with_commas()} of {sealed.out_of.with_commas()}, with a 95% interval of {sealed.interval_text()}. On the practice batch it was {practice.text()}."
    </p>
  </div>
}

view Length(title: Str, tone: Literal, pill: Str, practice: F64, sealed: F64) {
  <div class="rate {tone}">
    <h4>"{title}, estimated"</h4>
    <p class="figure">{length_text(sealed)}</p>
    <p class="note">
      "On average, if the pill {pill}. On the practice batch it was {length_text(practice)}."
    </p>
  </div>
}

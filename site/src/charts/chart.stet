// The frame that every chart of evidence shares, and the marks that go on one.
import ../rules/study { Score, last_week }
import ./scale { bottom_score, percent_across, percent_down, score_span, top_score }

// `lines` is drawn in the SVG, and `children` over it. Other attributes go to the plot.
pub view Chart(label: Str, lines: view(), children: view(), ...div) {
  <div class="chart">
    <p class="axis-title" aria-hidden="true">"↑ Evidence that the pill works (z)"</p>
    <div class="plot" ...>
      for z in -2..=5 {
        <div
          class="level"
          class.zero={z == 0}
          style.top="{percent_down(z * 100)}%"
          aria-hidden="true"
        >
          <span>
            if z < 0 { "−{-z}" } else { "{z}" }
          </span>
        </div>
      }
      for week in 0..=last_week by 10 {
        <span class="tick" style.left="{percent_across(week)}%" aria-hidden="true">
          if week == 0 { "Week 0" } else { "{week}" }
        </span>
      }
      <Lines label={label}>lines()</Lines>
      children()
    </div>
  </div>
}

pub view Lines(label: Str, children: view()) {
  <svg
    viewBox="0 {-top_score} {last_week} {score_span}"
    preserveAspectRatio="none"
    role="img"
    aria-label={label}
  >
    children()
  </svg>
}

pub view Dot(week: Int, score: Score, ...span) {
  <span
    class="dot"
    style.left="{percent_across(week)}%"
    style.top="{percent_down(score)}%"
    ...
  ></span>
}

// A threshold that's the same in every week.
pub view Bar(score: Score, label: Str) {
  <div class="bar" style.height="{percent_down(score)}%"><span>{label}</span></div>
}

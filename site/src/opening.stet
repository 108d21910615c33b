// The title, over a picture of the whole problem.
import ./charts/chart { Lines }
import ./charts/crowd { CrowdLines, CrowdWins }
import ./charts/scale { percent_down }
import ./practice
import ./rules/outcome { tally }
import ./rules/plan { Plan, usual_threshold }

const studies_drawn = 100

pub view Opening() {
  <header class="opening">
    <div class="words">
      <p class="kicker">"Why early looks at a trial must be planned"</p>
      <h1>"Stopping While " <em>"Ahead"</em></h1>
      <p class="standfirst">
        "Peek at an invented trial whenever you like. Then see how often that habit would crown a treatment that does nothing."
      </p>
      <nav aria-label="Chapters">
        <a class="start" href="#peek">"Start your trial ↓"</a>
        <a href="#repeat">"Repeat it"</a>
        <a href="#plan">"Plan your looks"</a>
        <a href="#judge">"Judge the plan"</a>
      </nav>
    </div>
    <Picture/>
  </header>
}

view Picture() {
  live studies = practice.batch.useless[..studies_drawn].list()
  live weekly = Plan.regular(1, usual_threshold)

  <figure>
    <div class="picture">
      <Lines label="Wandering lines, of which some touch a threshold and stop">
        <CrowdLines studies={@studies} drug={:useless} plan={@weekly}/>
      </Lines>
      <div class="threshold" style.top="{percent_down(usual_threshold)}%"></div>
      <CrowdWins studies={@studies} drug={:useless} plan={@weekly}/>
    </div>
    <figcaption>
      "{studies_drawn} trials of a pill that does nothing, checked every week. "
      <b>"{tally(@weekly, @studies).wins()} were declared a success."</b>
    </figcaption>
  </figure>
}

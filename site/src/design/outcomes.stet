// Where every study of the practice batch ended up, with every floor obeyed.
import ../rules/outcome { Tally }
import ../rules/report { Report }

pub view Outcomes(report: Report) {
  <div class="outcomes">
    <Split kind="useless" tally={report.useless} won="crowned" lost="dropped"/>
    <Split kind="working" tally={report.working} won="found" lost="missed"/>
    <p class="note">
      "These bars and the list of looks obey any floors. A working pill that’s given up is a missed effect."
    </p>
  </div>
}

view Split(kind: Literal, tally: Tally, won: Str, lost: Str) {
  <div class="split-{kind}">
    <h3>"{tally.total().with_commas()} {kind} pills"</h3>
    <div class="shares">
      <span class="early" style.flex-grow={tally.early_wins}></span>
      <span class="final" style.flex-grow={tally.final_wins}></span>
      <span class="given-up" style.flex-grow={tally.given_up}></span>
      <span class="lost" style.flex-grow={tally.final_losses}></span>
    </div>
    <ul>
      <li class="key early"><b>{tally.early_wins.with_commas()}</b> " {won} early"</li>
      <li class="key final"><b>{tally.final_wins.with_commas()}</b> " {won} at the end"</li>
      <li class="key given-up"><b>{tally.given_up.with_commas()}</b> " given up"</li>
      <li class="key lost"><b>{tally.final_losses.with_commas()}</b> " {lost} at the end"</li>
    </ul>
  </div>
}

// What to take away, and what the simulation leaves out.
pub view Closing() {
  <section class="chapter">
    <header class="prose">
      <p class="kicker">"Before your first patient"</p>
      <h2>"Decide first, and then look"</h2>
    </header>
    <ol class="lessons">
      <li>
        <h3>"Every look is another chance to be fooled."</h3>
        <p>
          "A p-value keeps its promise only if the rule for stopping was fixed in advance. A glance counts too, if it could have made you stop."
        </p>
      </li>
      <li>
        <h3>"Early answers have a price."</h3>
        <p>
          "You pay in higher thresholds, and so in missed effects or more patients. Strict early looks cost very little, which is why many trials choose them."
        </p>
      </li>
      <li>
        <h3>"Giving up has a price, too."</h3>
        <p>
          "A floor spares patients weeks on a useless pill, and loses a few that work. It can be overruled, so it never buys a lower threshold."
        </p>
      </li>
      <li>
        <h3>"Put the plan in the protocol."</h3>
        <p>
          "Agree the looks, their thresholds and any floors with your statistician, and leave the looking to an independent data monitoring committee."
        </p>
      </li>
    </ol>
  </section>
  <footer class="prose">
    <h3>"How this works"</h3>
    <div class="note">
      "Every study is invented, and simulated in your browser. Each has 400 patients in two equal arms, whose sleep varies normally with a known standard deviation of 60 minutes, and each result is known at once. A study wins only for benefit, so the 2.5% is one-sided, though the p-values shown are two-sided. A floor is what a protocol calls a non-binding futility boundary. Real trials also stop for harm, and their boundaries are calculated exactly. Every rate here is an estimate from 5,000 studies, with Wilson’s 95% interval. This is a lesson, and no tool for designing a real trial."
    </div>
    <div class="note">
      "To read more, see Armitage, McPherson and Rowe (1969), Pocock (1977), O’Brien and Fleming (1979), and Jennison and Turnbull’s "
      <cite>"Group Sequential Methods with Applications to Clinical Trials"</cite>
      "."
    </div>
  </footer>
}

// What the page says as a trial goes on, and when it's over.
import ../rules/study { Score }
import ../rules/trial { Verdict }

pub table gossip(score: Score) -> Str {
  ..=-100   => "The placebo is ahead. The chemists have stopped coming to lunch."
  -99..=99  => "Nothing to see yet. The statistician asks why you’re looking."
  100..=159 => "The pill is edging ahead. Someone has used the word “promising”."
  160..=195 => "So close to the line. The professor calls it “a trend toward significance”."
  196..=259 => "Significant! Is it fair to keep half of your patients on a placebo?"
  else      => "Highly significant. The press office has a draft ready, and only needs your word."
}

pub table headline(verdict: Verdict, has_given_up: Bool) -> Str {
  :false_victory   | _     => "You crowned a sugar pill."
  :true_discovery  | _     => "It works, and you found it."
  :rightly_dropped | false => "You held your nerve. It does nothing."
  :rightly_dropped | true  => "You gave up on a sugar pill."
  :missed_effect   | false => "It works, but the trial missed it."
  :missed_effect   | true  => "You gave up on a pill that works."
}

pub table truth(verdict: Verdict) -> Str {
  :false_victory or :rightly_dropped => "This pill has no effect at all. Every rise and fall was the luck of who joined that week."
  :true_discovery or :missed_effect  => "This pill really gives 20 more minutes of sleep a night."
}

pub table label(verdict: Verdict) -> Str {
  :false_victory   => "False victories"
  :true_discovery  => "True discoveries"
  :rightly_dropped => "Rightly dropped"
  :missed_effect   => "Missed effects"
}

// The one study that the reader runs by hand, a week at a time.
import ./batch { PracticeBatch, batch_size }
import ./plan { usual_threshold }
import ./study { Drug, Score, Study, Week, last_week }

pub type Verdict = false_victory | true_discovery | rightly_dropped | missed_effect

// Her two ways to end a trial early.
pub type Decision = victory | giving_up

// The study and the drug are private, so the page can't show what she hasn't found out yet.
pub type Trial {
  study: Study,
  drug: Drug,
  pub readonly week: Week = 1,
  pub readonly decision: Decision? = none,
}
  claim if @decision is not none { @week < last_week }

// The study is looked up here, so that no caller can pair it with the wrong kind of pill.
pub fn Trial.new(practice: PracticeBatch, drug: Drug, index: Int) -> Trial {
  require 0 <= index < batch_size
  claim result.study
    == if drug == :working { practice.working[index] } else { practice.useless[index] }
  claim result.drug == drug and result.week == 1 and not result.is_over()

  Trial { study: practice.studies(drug)[index], drug }
}

pub fn Trial.is_stopped(self) -> Bool { @decision is not none }

pub fn Trial.is_over(self) -> Bool { @is_stopped() or @week == last_week }

pub fn Trial.score(self) -> Score {
  // The figure that she decides on is the end of the line that she sees, and no later week's.
  claim @scores_so_far().last() == result

  @study.score(@week)
}

pub fn Trial.minutes_gained(self) -> F64 { @study.minutes_gained(@week) }

pub fn Trial.scores_so_far(self) -> [Score] {
  claim result == @study.scores[..@week]

  @study.scores[..@week]
}

// The whole study, with the weeks that she cut short.
pub fn Trial.hindsight(self) -> Study? {
  claim (result is none) == not @is_over()
  claim if result is some(study) { study == @study }

  if @is_over() { @study } else { none }
}

// A week that she has seen can't be unseen, and a trial that's over stays as it ended.
pub fn Trial.advance_to(edit self, week: Int) {
  claim @week >= old @week
  claim identical(self, Trial { ..old self, week: @week })
  claim @week <= max(week, old @week)
  claim if old @is_over() { identical(self, old self) }
  claim if not old @is_over() and old @week <= week <= last_week { @week == week }

  if not @is_over() { @week = week.clamp(@week, last_week) }
}

pub fn Trial.stop(edit self, decision: Decision) {
  claim @is_over() and @week == old @week
  claim identical(self, Trial { ..old self, decision: @decision })
  claim @decision == if old @is_over() { old @decision } else { some(decision) }

  if not @is_over() { @decision = decision }
}

// A trial that she stops ends as she decided, and one that runs its course is judged at p < 0.05.
pub fn Trial.verdict(self) -> Verdict? {
  claim (result is none) == not @is_over()
  claim if result is some(verdict) {
    (verdict is :false_victory | :true_discovery)
      == if @week < last_week { @decision == :victory } else { @study.scores[last_week - 1] >= 196 }
  }

  // Whatever she did, she's told the truth about the pill.
  claim if result is some(verdict) {
    (verdict is :true_discovery | :missed_effect) == (@drug == :working)
  }

  if not @is_over() { return none }
  verdict_on(@drug, if @is_stopped() { @decision == :victory } else { @score() >= usual_threshold })
}

table verdict_on(drug: Drug, is_crowned: Bool) -> Verdict {
  :useless | true  => :false_victory
  :useless | false => :rightly_dropped
  :working | true  => :true_discovery
  :working | false => :missed_effect
}

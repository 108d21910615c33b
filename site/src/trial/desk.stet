// The trial that the reader is running, and those that she ran before it.
import ../practice
import ../rules/batch { batch_size }
import ../rules/study { Drug, Score }
import ../rules/trial { Decision, Trial, Verdict }

// This useless drug's study was picked for how tempting it gets, as the page says once it's over.
pub const tempting_study = 3061

pub var trial = Trial(practice.batch, :useless, tempting_study)
var earlier: List<Trial> = []

pub live is_first_trial = @earlier.is_empty()
pub live verdicts: List<Verdict> = (@earlier + [@trial]).filter_map(one => one.verdict())

// The evidence that was enough for her, the last time that she declared victory early.
pub live convincing_score: Score? =
  (@earlier + [@trial]).last_where(one => one.decision == :victory)?.score()

pub fn advance_to(week: Int) { @trial.advance_to(week) }

pub fn stop(decision: Decision) { @trial.stop(decision) }

// A coin decides whether the next pill works.
pub fn start_another() {
  if not @trial.is_over() { return }
  @earlier.push(@trial)
  drug: Drug = if Random.below(2) == 0 { :useless } else { :working }
  @trial = Trial(practice.batch, drug, Random.below(batch_size))
}

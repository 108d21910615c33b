fn ending_at(score: Score, drug: Drug) -> Trial {
  Trial { study: Study { scores: List.filled(last_week - 1, 0) + [score] }, drug }
}

test "a trial that runs its course is judged at the usual threshold" {
  (score, drug, verdict) = each(
    (196, Drug.useless, Verdict.false_victory),
    (195, Drug.useless, Verdict.rightly_dropped),
    (196, Drug.working, Verdict.true_discovery),
    (195, Drug.working, Verdict.missed_effect),
  )
  var trial = ending_at(score, drug)
  trial.advance_to(39)
  expect trial.verdict() is none and trial.hindsight() is none
  trial.advance_to(99)
  trial.stop(each(Decision.all))
  expect trial.verdict() == verdict and not trial.is_stopped()
}

test "stopping declares victory, whatever the score" {
  var trial = ending_at(0, :useless)
  trial.advance_to(12)
  trial.advance_to(5)
  trial.stop(:victory)
  trial.advance_to(20)
  expect trial.week == 12 and trial.verdict() == Verdict.false_victory
}

test "giving up is no victory, whatever the score, and can't be taken back" {
  (drug, verdict) =
    each((Drug.useless, Verdict.rightly_dropped), (Drug.working, Verdict.missed_effect))
  var trial = Trial { study: Study { scores: List.filled(last_week, 400) }, drug }
  trial.advance_to(12)
  trial.stop(:giving_up)
  trial.stop(:victory)
  trial.advance_to(20)
  expect trial.week == 12 and trial.verdict() == verdict and trial.hindsight() is not none
}

import ./study { Week }

fn mean(studies: [Study], measure: fn(Study) -> F64) -> F64 {
  studies.sum(study => measure(study)) / F64(studies.size)
}

fn z(study: Study, week: Week) -> F64 { F64(study.score(week)) / 100.0 }

test "a batch is the same each time that it's made" {
  batch = Batch(practice_number)
  expect batch == Batch(practice_number)
  expect batch.useless[0].score(40) == 117 and batch.working[4999].score(40) == 154
}

fn checksum(batch: Batch) -> Int {
  var total = 0
  for study in batch.useless + batch.working {
    for score in study.scores { total = (31 * total + score).floor_mod(1_000_000_007) }
  }

  total
}

test "every score of the first three batches is the one that the reference gives" {
  expect [0, 1, 2].map(number => checksum(Batch(number))) == [751772464, 210485942, 965819807]
}

test "two batches have no study in common" {
  (practice, other) = (Batch(practice_number), Batch(1))
  all = practice.useless + practice.working + other.useless + other.working
  expect Set.of(all.map(study => study.scores)).size == 4 * batch_size
}

test "a useless drug's score is standard normal, and remembers its earlier weeks" {
  studies = Batch(practice_number).useless
  expect mean(studies, study => z(study, 40)).is_near(0.0, 0.05)
  expect mean(studies, study => z(study, 1) * z(study, 1)).is_near(1.0, 0.06)
  expect mean(studies, study => z(study, 40) * z(study, 40)).is_near(1.0, 0.06)
  expect mean(studies, study => z(study, 10) * z(study, 40)).is_near(0.5, 0.05)
}

test "a working drug gives 20 more minutes on average" {
  studies = Batch(practice_number).working
  expect mean(studies, study => study.minutes_gained(10)).is_near(20.0, 0.5)
  expect mean(studies, study => study.minutes_gained(40)).is_near(20.0, 0.3)
}

// One simulated trial of a sleeping pill against a placebo, and how its evidence wanders.
import math { tau }
import random { Rng }

pub const last_week = 40
pub const patients_per_week = 10

// How much sleep varies from one patient to the next, as a standard deviation.
pub const spread_minutes = 60.0

pub type Week = Int where 1 <= it <= last_week

// A z-score in whole hundredths, rounded down, so 196 means that z is at least 1.96. With whole
// numbers, what the page prints is exactly what a stopping rule compares.
pub type Score = Int

pub table Drug | extra_minutes: F64 {
  useless      | 0.0
  working      | 20.0
}

// A study holds all of its weeks, wherever a rule would stop it, so any rule can be tried on it.
pub data Study { scores: List<Score> } where scores.size == last_week

pub fn Study.score(self, week: Week) -> Score { @scores[week - 1] }

// Each week's patients give one noisy measure of the drug, and the score pools the weeks so far.
pub fn Study.simulate(drug: Drug, edit rng: Rng) -> Study {
  weekly_signal = drug.extra_minutes / standard_error(1)
  var scores = List<Score>(), total = 0.0
  for week in 1..=last_week {
    total += weekly_signal + noise(edit rng)
    scores.push((100.0 * total / F64(week).sqrt()).floor().to_int_clamped(-9999, 9999))
  }

  Study { scores }
}

// How many more minutes the drug's patients have slept than the placebo's, up to this week.
pub fn Study.minutes_gained(self, week: Week) -> F64 {
  F64(@score(week)) / 100.0 * standard_error(week)
}

pub fn patients_by(week: Int) -> Int { week * patients_per_week }

// The two-sided p-value, which is the one that journals print.
pub fn p_value(score: Score) -> F64 { (F64(score).abs() / 100.0 / 2.0.sqrt()).erfc() }

// The standard error of the difference between two arms of equal size, in minutes.
fn standard_error(week: Week) -> F64 { 2.0 * spread_minutes / F64(patients_by(week)).sqrt() }

// A standard normal number, by Box and Muller's method. Rng.normal may change between releases of
// Stet, and the page's studies have to stay the same.
fn noise(edit rng: Rng) -> F64 {
  radius = (-2.0 * (1.0 - rng.float()).ln()).sqrt()
  radius * (tau * rng.float()).cos()
}

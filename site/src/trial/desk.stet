// The trial that the reader is running.
import ../practice
import ../rules/trial { Trial }

// This useless drug's study was picked for how tempting it gets, as the page says once it's over.
pub const tempting_study = 3061

pub var trial = Trial(practice.batch.useless[tempting_study], :useless)

pub fn advance_to(week: Int) { @trial.advance_to(week) }

pub fn stop() { @trial.stop() }

// The studies that the whole page plays with. They're simulated once, and nothing changes them.
import ./rules/batch { Batch, PracticeBatch, practice_number }

pub live batch: PracticeBatch = Batch(practice_number)

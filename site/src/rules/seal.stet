// Chooses the number of each sealed batch. A number always gives the same studies, so one that this
// browser has opened mustn't come up again, even after a reload or in another tab.
import ./batch { SealedNumber, practice_number }

const key = "last-sealed-batch"

// A number that can't be counted off is drawn from this many.
const random_choices = 1_000_000_000

// No reader gets this far, and it leaves room to count on. Anything higher is taken as damage.
type SavedNumber = Int where practice_number <= it <= 1_000_000_000_000_000

// Gives a number above `current`, which is the batch that this tab has open.
pub fn reserve(current: Size) -> SealedNumber {
  claim result > current

  // Each of a billion draws gives a different number, so whichever batch a plan was fitted to, in
  // whichever browser, the chance of meeting it again is one in a billion.
  claim any Random.below(choices) returned drawn {
    choices >= 1_000_000_000 and result - drawn == current + 1
  }

  saved = Storage.get(:local, key)
  last_opened = read(saved)

  // A record that's behind this tab has missed some batches, and may have missed other tabs' too.
  if last_opened is some(last) and last >= current {
    if Storage.set_if_unchanged(:local, key, saved, "{last + 1}") { return last + 1 }
  }

  // With no record to go by, or none left behind, counting on would meet the same batch twice.
  distant = max(current, last_opened else practice_number) + 1 + Random.below(random_choices)
  _ = Storage.set(:local, key, "{distant}")
  distant
}

// Gives the last batch that was opened, or none if what's saved is damaged.
fn read(saved: Str?) -> SavedNumber? {
  claim if saved is none { result == practice_number }
  claim every number: SavedNumber {
    if saved == "{number}" { result == number }
  }

  text = saved else return practice_number
  SavedNumber.of(try text.to_int())
}

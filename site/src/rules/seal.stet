// Chooses the number of each sealed batch. A number always gives the same studies, and a link can
// bring a plan that was fitted to a batch in another browser. No count kept here could know of
// that, so every number is drawn at random.
import ./batch { SealedNumber }

// Gives a number above `current`, which is the batch that this tab has open.
pub fn draw(current: Size) -> SealedNumber {
  claim result > current

  // Each of a billion draws gives a different number, so whichever batch a plan was fitted to, in
  // whichever browser, the chance of meeting it again is one in a billion.
  claim any Random.below(choices) returned drawn {
    choices >= 1_000_000_000 and result - drawn == current + 1
  }

  current + 1 + Random.below(1_000_000_000)
}

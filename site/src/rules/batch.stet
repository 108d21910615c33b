// Thousands of studies at a time. A batch depends on its number and on nothing else, so every
// reader, and every stopping rule, meets the same studies.
import random
import ./study { Drug, Study }

pub const batch_size = 5000

pub type BatchNumber = Size

// The batch that the reader explores and tunes her thresholds on.
pub const practice_number: BatchNumber = 0

pub type SealedNumber = BatchNumber where it > practice_number

// There are `batch_size` studies of each kind of drug.
pub type Batch {
  pub readonly number: BatchNumber,
  pub readonly useless: List<Study>,
  pub readonly working: List<Study>,
}
  claim @useless.size == batch_size and @working.size == batch_size
  // However a batch was come by, it holds the studies that its number gives.
  claim @useless == simulate(@number, :useless) and @working == simulate(@number, :working)

pub type PracticeBatch = Batch where it.number == practice_number

pub fn Batch.new(number: BatchNumber) -> Batch {
  claim result.number == number

  Batch { number, useless: simulate(number, :useless), working: simulate(number, :working) }
}

pub fn Batch.studies(self, drug: Drug) -> [Study] {
  claim result == simulate(@number, drug)

  match drug {
    :useless => @useless
    :working => @working
  }
}

fn simulate(number: BatchNumber, drug: Drug) -> List<Study> {
  claim random.new.calls.size == 1
  claim before random.new(given) { given == seed(number, drug) }
  claim before Study.simulate(given, _) { given == drug }

  var rng = random.new(seed(number, drug))
  List.filled_by(batch_size, _ => Study.simulate(drug, edit rng))
}

fn seed(number: BatchNumber, drug: Drug) -> Int { 2 * number + Int(drug) }

// No two batches, and no two halves of one, are drawn from the same seed.
pub proof fn seeds_are_never_shared(a: BatchNumber, b: BatchNumber, a_drug: Drug, b_drug: Drug) {
  claim (seed(a, a_drug) == seed(b, b_drug)) == (a == b and a_drug == b_drug)
}

// So whatever takes a PracticeBatch meets the same studies, whichever rule it's trying.
pub proof fn there_is_one_practice_batch(a: PracticeBatch, b: PracticeBatch) {
  claim a.useless == b.useless and a.working == b.working
}

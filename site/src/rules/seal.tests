import clock { FakeRandom }
import page { FakeStorage }

with Storage = FakeStorage()

type Tab = left | middle | right
type Step = open_batch(Tab) | reload(Tab) | fill_storage | free_storage | damage_record

test "batches are counted off from the saved number" {
  expect [reserve(0), reserve(0), reserve(2), reserve(1)] == [1, 2, 3, 4]
  expect Storage.get(:local, "last-sealed-batch") == "4"
}

test "a tab that's ahead of the record doesn't count on, since another may have done so" {
  _ = Storage.set(:local, key, "3")
  Random.below.answer_next(500)
  expect reserve(7) == 508
}

test "a damaged record is replaced by a distant number, and counting goes on from there" {
  _ = Storage.set(:local, key, each("", "x", "-1", "2.5", "72057594037927936"))
  Random.below.answer_next(500)
  expect [reserve(0), reserve(0)] == [501, 502]
}

test "a tab that loses the race for a number doesn't use it" {
  Storage.set_if_unchanged.answer_next(false)
  Random.below.answer_next(500)
  expect reserve(0) == 501
}

// The draws are fair ones. Generated ones lean to 0, which forces the one clash in a billion that
// no page without a record could avoid.
test "tabs that share a browser never open a batch twice" (steps: List<Step>)
    with Random = FakeRandom() {
  var current: List<Size> = [0, 0, 0], opened = Set<Int>()
  for step in steps {
    match step {
      :open_batch(tab) => {
        number = reserve(current[Int(tab)])
        expect not opened.has(number)
        opened.add(number)
        current[Int(tab)] = number
      }
      :reload(tab) => current[Int(tab)] = 0
      :fill_storage => Storage.is_full = true
      :free_storage => Storage.is_full = false
      :damage_record => _ = Storage.set(:local, key, "x")
    }
  }
}

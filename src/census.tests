import random
import ./model { PlainMemory, random_op }

test "a cycle dies in the step that drops the last link to it" {
  var census = Census(2)
  ops: List<Op> = [
    :allocate(1, 0, 0),
    :allocate(2, 1, 0),
    :store(1, :left, 2),
    :move(1, 0),
    :idle,
    :allocate(2, 0, 0),
  ]

  for op in ops { census.apply(op) }
  expect census.count() == [1, 2, 2, 2, 2, 1]
}

test "a cell that's swapped with its own register dies with its other link, but not that one" {
  var census = Census(2)
  ops: List<Op> = [
    :allocate(1, 0, 0),
    :allocate(2, 0, 0),
    :allocate(1, 1, 2),
    :move(2, 0),
    :swap(1, :left, 2),
    :swap(1, :left, 2),
    :swap(1, :left, 1),
    :swap(1, :left, 1),
  ]

  for op in ops { census.apply(op) }
  expect census.count() == [1, 2, 3, 3, 3, 3, 1, 0]
}

test "the counts are those of a trace after every step, however they're batched" (seed: u64) {
  var rng = random.new(seed)
  may_swap = each(false, true)
  name_count = rng.between(1, 5)
  var census = Census(name_count), plain = PlainMemory(name_count)
  for _ in 0..6 {
    var expected = List<Int>()
    for _ in 0..rng.below(60) {
      op = random_op(edit rng, name_count, may_swap)
      is_valid = plain.apply(op)
      expect census.goes_through_nil(op) == not is_valid
      if is_valid {
        census.apply(op)
        expected.push(plain.live())
      }
    }

    expect census.count() == expected
  }
}

test "dead cells are reused, so a long workload needs no more memory" {
  var census = Census(1)
  for _ in 0..100 {
    for _ in 0..10 { census.apply(:allocate(1, 0, 0)) }
    _ = census.count()
  }

  expect census.cells.size == 12
}

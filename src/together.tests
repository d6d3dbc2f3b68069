import random

test "twins follow the first of their family, in the order that they had" {
  expect positions([], []) == []
  expect positions([3, 1, 2, 0], ["Lee", "Lee", none, none]) == [2, 1, 3, 0]
  expect positions([5, 1, 2, 4, 3, 0], ["Roy", "Roy", none, "Roy", "Kim", "Kim"])
    == [4, 2, 5, 3, 1, 0]
}

test "the order is that of calling up each child with their twins" (numbers: List<u8?>, seed: u32) {
  families: List<Text?> = numbers.map(number => number.map(each => "{each % 8}"))
  var queue = List.filled_by(families.size, at => at), rng = random.new(seed)
  rng.shuffle(edit queue)

  var apart = List.filled(queue.size, Size(0)), called = List<Int>()
  for position, child in queue {
    apart[child] = position
    called.push_unique(child)
    if families[child] is none { continue }
    for other in queue {
      if families[other] == families[child] { called.push_unique(other) }
    }
  }

  drawn = positions(apart, families)
  for position, child in called { expect drawn[child] == position }
}

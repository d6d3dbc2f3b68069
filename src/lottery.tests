import random
import ./fixtures { district_of }
import ./twins { Families }

// These answers were worked out with sha256sum and sort.
test "a ticket is the digest of the seed and the id" {
  expect ticket("spring", "ann")
    == "e631dfc8f5b122bc66596faca482bb1c1466fd1ff339a26e75e9564407f44768"
  expect ticket("spring", "zoë")
    == "322e049bd45eabc57d6efafd2cb1e17f2f532516a96427dd0cfa29b26ffb68a7"
  expect in_ticket_order("spring", ["ann", "ben", "cy", "dee"]) == ["ben", "cy", "dee", "ann"]
}

test "the order in which the children are given doesn't matter" (seed: Text, children: List<Text>) {
  expect in_ticket_order(seed, children) == in_ticket_order(seed, children.sorted())
  expect in_ticket_order(seed, children).sorted() == children.sorted()
}

test "a latecomer doesn't change the order of the others" (seed: Text, ids: List<u8>) {
  children = ids.map(id => "{id}")
  expect in_ticket_order(seed, children + ["late"]).filter(child => child != "late")
    == in_ticket_order(seed, children)
}

test "over many seeds, each child wins about as often as the others" {
  var wins = Map<Text, Int>()
  for seed in 0..3000 {
    wins.increment(in_ticket_order("{seed}", ["a", "b", "c"])[0])
  }

  expect wins.size == 3 and wins.all((_, count) => 900 < count < 1100)
}

test "late children follow those who keep their positions, in the order of their tickets" {
  data = district_of("Oak,1,\n", "ann,1,Oak\nben,1,Oak\ncy,1,Oak\ndee,1,Oak\n")
  second = round.later(
    data,
    "child\n",
    "last.csv",
    "child,school,choice,lottery\nben,,,2\ncy,,,1\n",
    Families(),
  )
  expect draw(second, "spring") == [3, 1, 0, 2]
}

test "twins follow the first of their family, in the order that they had" {
  expect join_twins([], []) == []
  expect join_twins([3, 1, 2, 0], ["Lee", "Lee", none, none]) == [2, 1, 3, 0]
  expect join_twins([5, 1, 2, 4, 3, 0], ["Roy", "Roy", none, "Roy", "Kim", "Kim"])
    == [4, 2, 5, 3, 1, 0]
}

test "the order is that of calling up each child with their twins" (numbers: List<u8?>, seed: u32) {
  families: List<Text?> = numbers.map(number => number.map(each => "{each % 8}"))
  var queue = List.filled_by(families.size, at => at), rng = random.new(seed)
  rng.shuffle(edit queue)

  var apart = List.filled(queue.size, Size(0)), called = List<Int>()
  for position, child in queue {
    apart[child] = position
    called.push_unique(child)
    if families[child] is none { continue }
    for other in queue {
      if families[other] == families[child] { called.push_unique(other) }
    }
  }

  drawn = join_twins(apart, families)
  for position, child in called { expect drawn[child] == position }
}

// Facts about positions that count up from 0, with no gap or repeat. None of this runs.

pub spec fn is_numbering(drawn: [Size]) -> Bool {
  drawn.all_distinct(position => position) and (every position in drawn { position < drawn.size })
}

// The index of the child who has this position.
pub spec fn child_at(drawn: [Size], position: Int) -> Int {
  opaque
  drawn.find_where(each => each == position) else 0
}

pub proof fn positions_are_taken(drawn: [Size]) {
  require is_numbering(drawn)
  claim every position in 0..drawn.size {
    0 <= child_at(drawn, position) < drawn.size and drawn[child_at(drawn, position)] == position
  }

  pigeonhole_in_range(drawn, position => position, 0, drawn.size)
}

// If each of the first `count` children is ahead of just the same others, they have the same
// positions.
pub proof fn same_start(a: [Size], b: [Size], count: Int) {
  require is_numbering(a), is_numbering(b), a.size == b.size, 0 <= count <= a.size
  require every child in 0..a.size {
    every other in 0..a.size {
      if a[child] < count { (b[child] < b[other]) == (a[child] < a[other]) }
    }
  }

  claim every child in 0..a.size { a[child] >= count or b[child] == a[child] }
  decreases count

  if count > 0 {
    same_start(a, b, count - 1)
    positions_are_taken(a)
    positions_are_taken(b)
    last = child_at(a, count - 1)
    prove b[last] >= count - 1 by { prove a[child_at(a, b[last])] == b[last] }
    prove child_at(b, count - 1) == last
  }
}

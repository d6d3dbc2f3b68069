// The lottery. A child's ticket depends only on the seed and on their own id, so a family can check
// it, and adding or removing a child never changes the order of the others' tickets. Twins are
// brought together afterward, by together.stet.
import codec
import sha256

// Returns the SHA-256 digest of "SEED:CHILD", in hex. Changing this would change past results.
pub fn ticket(seed: Str, child: Str) -> Text {
  claim result == published_ticket(seed, child)

  codec.hex(sha256.sha256("{seed}:{child}"))
}

// The rule as README.md gives it to families.
pub spec fn published_ticket(seed: [u8], child: [u8]) -> [u8] {
  opaque
  codec.hex_of(sha256.sha256_of(seed + ":" + child))
}

// The lower ticket wins. If two tickets were ever the same, the lower id would.
pub spec fn wins(seed: [u8], child: [u8], other: [u8]) -> Bool {
  (own, others) = (published_ticket(seed, child), published_ticket(seed, other))
  if own == others { child < other } else { own < others }
}

// Returns the children in the order of their tickets, with the winner first.
pub fn draw(seed: Str, children: [Text]) -> List<Text> {
  claim is_permutation(result, children)
  claim result.sorted((a, b) => wins(seed, a, b))

  var entries = children.map(child => (ticket(seed, child), child))
  entries.sort()
  entries.map(((_, child)) => child)
}

// A child, and the position that they keep from the last round, if they were in it.
pub data Entrant { id: Text, kept: Size? }

// Returns how many children come before each one. Those who keep no position are drawn to follow
// those who do.
pub fn positions(seed: Str, entrants: [Entrant]) -> List<Size> {
  proved require entrants.all_distinct(each => each.id), keep_first_positions(entrants)
  claim is_draw(seed, entrants, result)

  late = entrants.filter(each => each.kept is none)
  first = entrants.size - late.size
  by_id = positions_by_ticket(seed, late.map(each => each.id))
  entrants.map(each => {
    each.kept else (first + (by_id.get(each.id) else panic("every late child is drawn")))
  })
}

fn positions_by_ticket(seed: Str, children: [Text]) -> Map<Text, Size> {
  proved require children.all_distinct(child => child)
  claim every child in children { result.has(child) }
  claim every child, position in result {
    position < children.size
      and every other, others in result { (position < others) == wins(seed, child, other) }
  }

  order = draw(seed, children)
  var by_id = Map<Text, Size>()
  for position, id in order {
    invariant every key, at in by_id { at < position and order[at] == key }
    invariant every at in 0..position { by_id.has(order[at]) }

    by_id[id] = position
  }

  by_id
}

// The positions that are kept count up from 0, with no gap or repeat.
pub spec fn keep_first_positions(entrants: [Entrant]) -> Bool {
  every at, entrant in entrants {
    if entrant.kept is some(kept) {
      kept < entrants.count(each => each.kept is not none)
        and every other_at, other in entrants { other.kept != kept or other_at == at }
    }
  }
}

// The last round's children keep their order, and the others follow in the order of their tickets.
pub spec fn precedes(seed: [u8], child: [u8], kept: Size?, other: [u8], others: Size?) -> Bool {
  match (kept, others) {
    (some(a), some(b)) => a < b
    (some(_), none) => true
    (none, some(_)) => false
    (none, none) => wins(seed, child, other)
  }
}

// The positions count up from 0 in that order, and none that was kept has changed.
pub spec fn is_draw(seed: [u8], entrants: [Entrant], drawn: [Size]) -> Bool {
  drawn.size == entrants.size
    and drawn.all_distinct(position => position)
    and (every position in drawn { position < drawn.size })
    and (every at, child in entrants { child.kept is none or child.kept == drawn[at] })
    and every at, child in entrants {
      every other_at, other in entrants {
        (drawn[at] < drawn[other_at]) == precedes(seed, child.id, child.kept, other.id, other.kept)
      }
    }
}

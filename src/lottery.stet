// The lottery. A child's ticket depends only on the seed and on their own id, so a family can check
// it, and adding or removing a child never changes the order of the others.
import codec
import sha256

// Returns the SHA-256 digest of "SEED:CHILD", in hex. Changing this would change past results.
pub fn ticket(seed: Str, child: Str) -> Text {
  claim result == published_ticket(seed, child)

  codec.hex(sha256.sha256("{seed}:{child}"))
}

// The rule as README.md gives it to families.
pub spec fn published_ticket(seed: [u8], child: [u8]) -> [u8] {
  opaque
  codec.hex_of(sha256.sha256_of(seed + ":" + child))
}

// The lower ticket wins. If two tickets were ever the same, the lower id would.
pub spec fn wins(seed: [u8], child: [u8], other: [u8]) -> Bool {
  (own, others) = (published_ticket(seed, child), published_ticket(seed, other))
  if own == others { child < other } else { own < others }
}

// Returns the children in the order of their tickets, with the winner first.
pub fn draw(seed: Str, children: [Text]) -> List<Text> {
  claim is_permutation(result, children)
  claim result.sorted((a, b) => wins(seed, a, b))

  var entries = children.map(child => (ticket(seed, child), child))
  entries.sort()
  entries.map(((_, child)) => child)
}

// Returns how many children come before each one in the draw.
pub fn positions(seed: Str, children: [Text]) -> List<Size> {
  proved require children.all_distinct(child => child)
  claim is_draw(seed, children, result)

  order = draw(seed, children)
  var by_id = Map<Text, Size>()
  for position, id in order {
    invariant every key, at in by_id { at < position and order[at] == key }
    invariant every at in 0..position { by_id.has(order[at]) }

    by_id[id] = position
  }

  children.map(child => by_id.get(child) else panic("every child is drawn"))
}

// The positions count up from 0, in the order of the tickets.
pub spec fn is_draw(seed: [u8], children: [Text], drawn: [Size]) -> Bool {
  drawn.size == children.size
    and drawn.all_distinct(position => position)
    and (every position in drawn { position < drawn.size })
    and every at, child in children {
      every other_at, other in children {
        (drawn[at] < drawn[other_at]) == wins(seed, child, other)
      }
    }
}

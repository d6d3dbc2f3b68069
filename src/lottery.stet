// The lottery. A child's ticket depends only on the seed and on their own id, so a family can check
// it, and adding or removing a child never changes the order of the others.
import codec
import sha256

// Returns the SHA-256 digest of "SEED:CHILD", in hex. Changing this would change past results.
pub fn ticket(seed: Str, child: Str) -> Text { codec.hex(sha256.sha256("{seed}:{child}")) }

// Returns the children in the order of their tickets, with the winner first.
pub fn draw(seed: Str, children: [Text]) -> List<Text> {
  var entries = children.map(child => (ticket(seed, child), child))
  entries.sort()
  entries.map(((_, child)) => child)
}

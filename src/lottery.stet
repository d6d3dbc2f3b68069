// How each child gets a lottery number. A child's ticket depends only on the seed and on their own
// id, so a family can check it, and adding or removing a child never changes the order of the
// others' tickets. Twins are brought together afterward.
part lottery_rules, proofs/lottery

import codec
import sha256
import ./numbering { is_numbering }
import ./round { Round }

// Returns how many children come before each one in the lottery.
pub fn draw(data: Round, seed: Str) -> List<Size> {
  claim is_lottery(data, seed, result)
  claim if data.families.size == 0 { is_drawn_apart(data, seed, result) }

  apart = positions_apart(data, seed)
  if data.families.is_empty() { return apart }

  families = joinable_families(data)
  drawn = join_twins(apart, families)
  proof joining_breaks_ties(data, seed, apart, families)
  proof joining_keeps_numbers(data, seed, apart, drawn)
  drawn
}

// Families see the lottery counted from 1.
pub fn lottery_number(drawn: Size) -> Int { drawn + 1 }

// Returns the SHA-256 digest of "SEED:CHILD", in hex. Changing this would change past results.
pub fn ticket(seed: Str, child: Str) -> Text {
  claim result == published_ticket(seed, child)

  codec.hex(sha256.sha256("{seed}:{child}"))
}

// Returns the positions that the children would have without twins. Those who were in the last
// round keep theirs, and the others follow in the order of their tickets.
fn positions_apart(data: Round, seed: Str) -> List<Size> {
  claim is_drawn_apart(data, seed, result)

  var new_ids = List<Text>()
  for at, history in data.histories {
    invariant new_ids.size == data.histories[..at].count(each => each.drawn is none)
    invariant new_ids.all_distinct(id => id)
    invariant every child in 0..data.children.size {
      new_ids.has(data.children[child].id) == (child < at and data.histories[child].drawn is none)
    }

    if history.drawn is none { new_ids.push(data.children[at].id) }
  }

  first = data.children.size - new_ids.size
  by_id = positions_by_ticket(seed, new_ids)
  List.filled_by(data.children.size, at => {
    if data.histories[at].drawn is some(drawn) { return drawn }
    first + (by_id.get(data.children[at].id) else panic("every new child is drawn"))
  })
}

fn positions_by_ticket(seed: Str, children: [Text]) -> Map<Text, Size> {
  proved require children.all_distinct(child => child)
  claim every child in children { result.has(child) }
  claim every child, position in result {
    position < children.size
      and every other, others in result { (position < others) == wins(seed, child, other) }
  }

  order = in_ticket_order(seed, children)
  var by_id = Map<Text, Size>()
  for position, id in order {
    invariant every key, at in by_id { at < position and order[at] == key }
    invariant every at in 0..position { by_id.has(order[at]) }

    by_id[id] = position
  }

  by_id
}

// Returns the children in the order of their tickets, with the winner first.
fn in_ticket_order(seed: Str, children: [Text]) -> List<Text> {
  claim is_permutation(result, children)
  claim result.sorted((a, b) => wins(seed, a, b))

  var entries = children.map(child => (ticket(seed, child), child))
  entries.sort()
  entries.map(((_, child)) => child)
}

// No number from the last round may change, so only the highest of those has room for a twin after
// it.
fn joinable_families(data: Round) -> List<Text?> {
  claim result.size == data.children.size
  claim every at, family in result { family == drawn_with(data, at) }

  kept = data.histories.count(each => each.drawn is not none)
  List.filled_by(data.children.size, at => {
    if data.histories[at].drawn is some(drawn) and drawn + 1 < kept { return none }
    data.families.get(data.children[at].id)
  })
}

// `apart` has the position that each child would have had, and `families` has none for a child who
// is numbered alone. The first of a family keeps their place in the order, and the others follow.
fn join_twins(apart: [Size], families: [Text?]) -> List<Size> {
  proved require families.size == apart.size and is_numbering(apart)
  claim result.size == apart.size and is_numbering(result)
  claim every child in 0..apart.size {
    every rival in 0..apart.size {
      (result[child] < result[rival]) == goes_first(apart, families, child, rival)
    }
  }

  leads = lead_positions(apart, families)
  sorted_positions(List.filled_by(apart.size, at => (leads[at], apart[at])))
}

// Returns, for each child, the lowest position in their family.
fn lead_positions(apart: [Size], families: [Text?]) -> List<Size> {
  proved require families.size == apart.size
  claim are_leads(apart, families, result)

  var lowest = Map<Text, Size>()
  for at, family in families {
    invariant every done in 0..at {
      if families[done] is some(known) { lowest.get(known) is some(low) and low <= apart[done] }
    }

    invariant every known, low in lowest {
      any done in 0..at { families[done] == known and apart[done] == low }
    }

    name = family else continue
    lowest[name] = min(apart[at], lowest.get(name) else apart[at])
  }

  List.filled_by(apart.size, at => if families[at] is some(name) {
    lowest[name]
  } else {
    apart[at]
  })
}

// Returns the position that each key would have if they were sorted.
fn sorted_positions(keys: [(Size, Size)]) -> List<Size> {
  proved require keys.all_distinct(key => key)
  claim result.size == keys.size and is_numbering(result)
  claim every at in 0..keys.size {
    every other in 0..keys.size { (result[at] < result[other]) == (keys[at] < keys[other]) }
  }

  var order = List.filled_by(keys.size, at => Size(at))
  order.sort_by(at => keys[at])

  var drawn = List.filled(keys.size, Size(0))
  for position, at in order {
    invariant every done in 0..position { drawn[order[done]] == done }

    drawn[at] = position
  }

  drawn
}

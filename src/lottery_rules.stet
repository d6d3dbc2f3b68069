// The rules of the lottery again, as a family would check them in an appeal: by ids and tickets.
// None of this runs. `drawn` has each child's position, which is how many come before them.
part of lottery

// The rule as README.md gives it to families.
pub spec fn published_ticket(seed: [u8], child: [u8]) -> [u8] {
  opaque
  codec.hex_of(sha256.sha256_of(seed + ":" + child))
}

// The lower ticket wins. If two tickets were ever the same, the lower id would.
pub spec fn wins(seed: [u8], child: [u8], other: [u8]) -> Bool {
  (own, others) = (published_ticket(seed, child), published_ticket(seed, other))
  if own == others { child < other } else { own < others }
}

// The last round's children keep their order, and the others follow in the order of their tickets.
pub spec fn precedes(seed: [u8], child: [u8], drawn: Size?, other: [u8], others: Size?) -> Bool {
  match (drawn, others) {
    (some(a), some(b)) => a < b
    (some(_), none) => true
    (none, some(_)) => false
    (none, none) => wins(seed, child, other)
  }
}

// Whether the child would come before the rival in the lottery, if there were no twins.
pub spec fn wins_apart(data: Round, seed: [u8], child: Int, rival: Int) -> Bool {
  0 <= child < data.children.size
    and 0 <= rival < data.children.size
    and precedes(
      seed,
      data.children[child].id,
      data.histories[child].drawn,
      data.children[rival].id,
      data.histories[rival].drawn,
    )
}

// The lottery as it would be without twins. Its positions count up from 0 in that order, and none
// that was kept has changed.
pub spec fn is_drawn_apart(data: Round, seed: [u8], apart: [Size]) -> Bool {
  apart.size == data.children.size
    and is_numbering(apart)
    and (every at, history in data.histories {
      history.drawn is none or history.drawn == apart[at]
    })
    and every child in 0..apart.size {
      every rival in 0..apart.size {
        (apart[child] < apart[rival]) == wins_apart(data, seed, child, rival)
      }
    }
}

// The family that the lottery numbers this child with. A number that's kept from the last round has
// no room for a twin after it, unless it's the highest.
pub spec fn drawn_with(data: Round, child: Int) -> Text? {
  if not (0 <= child < data.children.size) { return none }
  kept = data.histories.count(each => each.drawn is not none)
  if data.histories[child].drawn is some(drawn) and drawn != kept - 1 { return none }
  data.families.get(data.children[child].id)
}

pub spec fn are_together(data: Round, child: Int, other: Int) -> Bool {
  child == other
    or (drawn_with(data, child) is not none and drawn_with(data, child) == drawn_with(data, other))
}

// Twins keep their order between them. Anybody else comes after them if one of them would have come
// before that rival, and before all of the rival's twins.
pub spec fn wins_tie(data: Round, seed: [u8], child: Int, rival: Int) -> Bool {
  opaque
  if are_together(data, child, rival) { return wins_apart(data, seed, child, rival) }
  any lead in 0..data.children.size {
    are_together(data, child, lead) and beats_twins(data, seed, lead, rival)
  }
}

pub spec fn beats_twins(data: Round, seed: [u8], child: Int, rival: Int) -> Bool {
  every other in 0..data.children.size {
    if are_together(data, rival, other) { wins_apart(data, seed, child, other) }
  }
}

pub spec fn follows_tickets(data: Round, seed: [u8], drawn: [Size]) -> Bool {
  drawn.size == data.children.size and every at in 0..drawn.size {
    every other in 0..drawn.size {
      (drawn[at] < drawn[other]) == wins_tie(data, seed, at, other)
    }
  }
}

// The positions count up from 0 in the order that breaks ties, and none that was kept has changed.
pub spec fn is_lottery(data: Round, seed: [u8], drawn: [Size]) -> Bool {
  is_numbering(drawn)
    and follows_tickets(data, seed, drawn)
    and every at, history in data.histories { history.drawn is none or history.drawn == drawn[at] }
}

// Nobody comes between twins who are numbered together, except another of them.
pub proof fn twins_are_consecutive(
  data: Round,
  seed: Text,
  drawn: [Size],
  twin: Size,
  between: Size,
  other: Size,
) {
  require is_lottery(data, seed, drawn), twin < drawn.size, between < drawn.size, other < drawn.size
  require are_together(data, twin, other), drawn[twin] < drawn[between] < drawn[other]
  claim are_together(data, twin, between)
}

// Children who aren't twins keep their order among themselves.
pub proof fn others_keep_their_order(
  data: Round,
  seed: Text,
  drawn: [Size],
  child: Size,
  rival: Size,
) {
  require is_lottery(data, seed, drawn), child < drawn.size, rival < drawn.size
  require not data.families.has(data.children[child].id),
    not data.families.has(data.children[rival].id)
  claim (drawn[child] < drawn[rival]) == wins_apart(data, seed, child, rival)
}

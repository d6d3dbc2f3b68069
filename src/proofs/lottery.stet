// Why renumbering the positions gives the lottery that lottery_rules.stet describes.
// `apart` has the positions that the children would have had without twins.
part of lottery

// The rule for twins again, by positions alone. `families` is as in `join_twins`.
spec fn are_kin(families: [Text?], child: Int, other: Int) -> Bool {
  0 <= child < families.size
    and 0 <= other < families.size
    and (child == other or (families[child] is not none and families[child] == families[other]))
}

// Whether the child would have come before all of the rival's family.
spec fn beats_family(apart: [Size], families: [Text?], child: Int, rival: Int) -> Bool {
  0 <= child < apart.size and every other in 0..apart.size {
    if are_kin(families, rival, other) { apart[child] < apart[other] }
  }
}

spec fn goes_first(apart: [Size], families: [Text?], child: Int, rival: Int) -> Bool {
  if not (0 <= child < apart.size and 0 <= rival < apart.size) { return false }
  if are_kin(families, child, rival) { return apart[child] < apart[rival] }
  any lead in 0..apart.size {
    are_kin(families, child, lead) and beats_family(apart, families, lead, rival)
  }
}

spec fn are_leads(apart: [Size], families: [Text?], leads: [Size]) -> Bool {
  leads.size == apart.size and every child in 0..apart.size {
    (any lead in 0..apart.size {
      are_kin(families, child, lead) and apart[lead] == leads[child]
    })
      and every other in 0..apart.size {
        if are_kin(families, child, other) { leads[child] <= apart[other] }
      }
  }
}

// Twins neither help nor hurt a child who keeps their number.
pub proof fn kept_numbers_decide(data: Round, seed: [u8]) {
  claim every child in 0..data.children.size {
    every rival in 0..data.children.size {
      if data.histories[child].drawn is not none {
        wins_tie(data, seed, child, rival) == wins_apart(data, seed, child, rival)
      }
    }
  }
}

proof fn joining_breaks_ties(data: Round, seed: [u8], apart: [Size], families: [Text?]) {
  require is_drawn_apart(data, seed, apart), families.size == apart.size
  require every at, family in families { family == drawn_with(data, at) }
  claim every child in 0..apart.size {
    every rival in 0..apart.size {
      goes_first(apart, families, child, rival) == wins_tie(data, seed, child, rival)
    }
  }

  prove every child in 0..apart.size {
    every rival in 0..apart.size {
      are_kin(families, child, rival) == are_together(data, child, rival)
    }
  }

  prove every child in 0..apart.size {
    every rival in 0..apart.size {
      beats_family(apart, families, child, rival) == beats_twins(data, seed, child, rival)
    }
  }
}

proof fn joining_keeps_numbers(data: Round, seed: [u8], apart: [Size], drawn: [Size]) {
  require is_drawn_apart(data, seed, apart), is_numbering(drawn), follows_tickets(data, seed, drawn)
  claim every at, history in data.histories {
    if history.drawn is not none { drawn[at] == apart[at] }
  } by {
    kept_numbers_decide(data, seed)

    // Everybody up to this child keeps a number too, so that part of the order hasn't changed.
    prove every child in 0..apart.size {
      if apart[child] <= apart[at] { data.histories[child].drawn is not none }
    }

    numbering.same_start(apart, drawn, apart[at] + 1)
  }
}

// Why what `assign` proves of children in lottery order is true of the district's own children.
// `by_draw` is a match with the children in lottery order, and `by_id` is the same match in the
// order of the district.
part of outcome

spec fn is_market_of(data: Round, drawn: [Size], market: Market) -> Bool {
  drawn.size == data.children.size
    and is_numbering(drawn)
    and market.seats.size == data.schools.size
    and market.choices.size == drawn.size
    and (every at, school in data.schools { market.seats[at] == school.seats })
    and every at, child in data.children {
      market.choices[drawn[at]].size == child.choices.size and every rank, choice in child.choices {
        market.choices[drawn[at]][rank].school == choice.school
          and market.choices[drawn[at]][rank].group
            == if holds(data, at, choice.school) { matching.guaranteed_group } else { choice.group }
      }
    }
}

spec fn is_same_match(drawn: [Size], by_draw: [Size], by_id: [Size]) -> Bool {
  by_draw.size == drawn.size
    and by_id.size == drawn.size
    and every at, position in drawn { position < drawn.size and by_draw[position] == by_id[at] }
}

proof fn covers_range(positions: [Int]) {
  require positions.all_distinct(each => each),
    every each in positions { 0 <= each < positions.size }
  claim is_permutation(positions, range_list(0, positions.size))

  all = range_list(0, positions.size)
  pigeonhole_in_range(positions, each => each, 0, positions.size)
  prove every each in positions { all[each] == each and all.has(each) }
}

// Renumbering the children doesn't change how many are at a school.
proof fn same_counts(
  data: Round,
  drawn: [Size],
  market: Market,
  by_draw: [Size],
  by_id: [Size],
  school: Int,
) {
  require is_market_of(data, drawn, market), is_same_match(drawn, by_draw, by_id)
  claim enrollment(data, by_id, school) == matching.admitted(market, by_draw, school)

  all = range_list(0, drawn.size)
  positions = all.map(at => Int(drawn[at]))
  covers_range(positions)
  permutation_sum(
    positions,
    all,
    position => Int(matching.is_placed(market, by_draw, position, school)),
  )
  count_same(
    all,
    at => attends(data, by_id, at, school),
    at => matching.is_placed(market, by_draw, drawn[at], school),
  )
}

proof fn fair_is_just(
  data: Round,
  seed: [u8],
  drawn: [Size],
  market: Market,
  by_draw: [Size],
  by_id: [Size],
) {
  require is_market_of(data, drawn, market),
    follows_tickets(data, seed, drawn),
    is_same_match(drawn, by_draw, by_id)
  require matching.is_fair(market, by_draw)
  claim is_just(data, seed, by_id)

  prove every school in 0..data.schools.size {
    enrollment(data, by_id, school) == matching.admitted(market, by_draw, school)
  } by {
    same_counts(data, drawn, market, by_draw, by_id, school)
  }

  prove every at in 0..drawn.size {
    every school in 0..data.schools.size {
      attends(data, by_id, at, school) == matching.is_placed(market, by_draw, drawn[at], school)
    }
  }

  prove every at, child in data.children {
    by_id[at] <= child.choices.size and every rank in 0..by_id[at] {
      matching.missed(market, by_draw, drawn[at], rank, child.choices[rank].school)
    }
  }
}

proof fn just_is_fair(
  data: Round,
  seed: [u8],
  drawn: [Size],
  market: Market,
  by_draw: [Size],
  by_id: [Size],
) {
  require is_market_of(data, drawn, market),
    follows_tickets(data, seed, drawn),
    is_same_match(drawn, by_draw, by_id)
  require is_just(data, seed, by_id)
  claim matching.is_fair(market, by_draw)

  positions_are_taken(drawn)
  prove every school in 0..data.schools.size {
    enrollment(data, by_id, school) == matching.admitted(market, by_draw, school)
  } by {
    same_counts(data, drawn, market, by_draw, by_id, school)
  }

  prove every position in 0..drawn.size {
    market.choices[position].size == data.children[child_at(drawn, position)].choices.size
      and by_draw[position] == by_id[child_at(drawn, position)]
  }

  prove every position in 0..drawn.size {
    every school in 0..data.schools.size {
      attends(data, by_id, child_at(drawn, position), school)
        == matching.is_placed(market, by_draw, position, school)
    }
  }

  prove every school in 0..data.schools.size { matching.is_fair_at(market, by_draw, school) }
}

spec fn in_draw_order(drawn: [Size], by_id: [Size]) -> [Size] {
  range_list(0, drawn.size).map(position => by_id.get(child_at(drawn, position)) else 0)
}

spec fn in_id_order(drawn: [Size], by_draw: [Size]) -> [Size] {
  drawn.map(position => by_draw.get(position) else 0)
}

// Each just match is one of those that `assign` has compared its own with.
proof fn has_fair_counterpart(
  data: Round,
  seed: [u8],
  drawn: [Size],
  market: Market,
  by_id: List<Size>,
) {
  require is_market_of(data, drawn, market),
    follows_tickets(data, seed, drawn),
    is_just(data, seed, by_id)
  claim any by_draw: List<Size> {
    is_same_match(drawn, by_draw, by_id)
      and matching.is_fair(market, by_draw)
      and matching.fits_quotas(market, by_draw) == is_within_quotas(data, by_id)
  }

  counterpart = in_draw_order(drawn, by_id)
  just_is_fair(data, seed, drawn, market, counterpart, by_id)
  prove every school in 0..data.schools.size {
    enrollment(data, by_id, school) == matching.admitted(market, counterpart, school)
  } by {
    same_counts(data, drawn, market, counterpart, by_id, school)
  }
}

proof fn carries_over(
  data: Round,
  seed: [u8],
  drawn: [Size],
  market: Market,
  by_draw: [Size],
  by_id: [Size],
) {
  require is_market_of(data, drawn, market),
    follows_tickets(data, seed, drawn),
    is_same_match(drawn, by_draw, by_id)
  require matching.is_fair(market, by_draw), matching.is_unbeaten(market, by_draw)
  claim is_just(data, seed, by_id) and is_best(data, seed, by_id)
  claim every school in 0..data.schools.size {
    enrollment(data, by_id, school) == matching.admitted(market, by_draw, school)
  } by {
    same_counts(data, drawn, market, by_draw, by_id, school)
  }

  fair_is_just(data, seed, drawn, market, by_draw, by_id)
  prove every other: List<Size> {
    if is_just(data, seed, other) {
      every at, rank in by_id { rank <= other[at] }
    }
  } by {
    has_fair_counterpart(data, seed, drawn, market, other)
  }
}

proof fn refusal_carries_over(
  data: Round,
  seed: [u8],
  drawn: [Size],
  market: Market,
  shortfalls: [Shortfall],
) {
  require is_market_of(data, drawn, market), follows_tickets(data, seed, drawn)
  require every other: List<Size> {
    not (matching.is_fair(market, other) and matching.fits_quotas(market, other))
  }

  require any best: List<Size> {
    matching.is_fair(market, best)
      and matching.is_unbeaten(market, best)
      and matching.lists_shortfalls(market, best, shortfalls)
  }

  claim every other: List<Size> {
    if is_just(data, seed, other) { not is_within_quotas(data, other) }
  } by {
    has_fair_counterpart(data, seed, drawn, market, other)
  }

  claim any best: List<Size> {
    is_just(data, seed, best)
      and is_best(data, seed, best)
      and are_shortfalls(data, best, shortfalls)
  }

  prove every by_draw: List<Size> {
    if matching.is_fair(market, by_draw)
        and matching.is_unbeaten(market, by_draw)
        and matching.lists_shortfalls(market, by_draw, shortfalls) {
      any best: List<Size> {
        is_just(data, seed, best)
          and is_best(data, seed, best)
          and are_shortfalls(data, best, shortfalls)
      }
    }
  } by {
    carries_over(data, seed, drawn, market, by_draw, in_id_order(drawn, by_draw))
    prove are_shortfalls(data, in_id_order(drawn, by_draw), shortfalls)
  }
}

proof fn cutoff_carries_over(
  data: Round,
  drawn: [Size],
  market: Market,
  by_draw: [Size],
  decided: Outcome,
  school: Int,
  intake: Intake,
) {
  require is_market_of(data, drawn, market),
    follows_tickets(data, decided.seed, drawn),
    is_same_match(drawn, by_draw, ranks_of(decided))
  require every at, placement in decided.placements {
    placement.drawn == drawn[at] and placement.child == data.children[at]
  }

  require not data.is_later, matching.describes(market, by_draw, school, intake)
  claim is_cutoff(data, decided, school, intake.last)

  same_counts(data, drawn, market, by_draw, ranks_of(decided), school)
  positions_are_taken(drawn)
  prove every at in 0..drawn.size {
    attends(data, ranks_of(decided), at, school)
      == matching.is_placed(market, by_draw, drawn[at], school)
  }

  if intake.last is some(last) {
    at = child_at(drawn, last.drawn)
    prove attends(data, ranks_of(decided), at, school)
      and decided.placements[at].drawn == last.drawn
  }
}

proof fn letter_is_borne_out(
  data: Round,
  drawn: [Size],
  market: Market,
  by_draw: [Size],
  decided: Outcome,
  at: Int,
) {
  require is_market_of(data, drawn, market),
    is_same_match(drawn, by_draw, ranks_of(decided)),
    0 <= at < drawn.size
  require matching.is_fair(market, by_draw), matching.fits_quotas(market, by_draw)
  require decided.intakes.size == data.schools.size
  require every school, intake in decided.intakes {
    matching.describes(market, by_draw, school, intake)
  }

  require every school in 0..data.schools.size {
    enrollment(data, ranks_of(decided), school) == matching.admitted(market, by_draw, school)
  }

  claim every rank, choice in data.children[at].choices {
    rank >= decided.placements[at].rank or bears_out_letter(data, decided, drawn[at], choice)
  }
}

// The rest of this file is why a round in which nothing has changed moves nobody. Each round's
// match is just in the other round too, and neither can be beaten in its own.
fn match_of(data: Round, seed: Str) -> Outcome? {
  decide(data, seed) catch _ { return none }
}

spec fn lists_no_school_twice(data: Round) -> Bool {
  every child in data.children { child.choices.all_distinct(choice => choice.school) }
}

// The rounds differ only in that the seats in `ranks` are now the ones that are held.
spec fn is_rerun(data: Round, seed: [u8], ranks: [Size], next: Round, next_seed: [u8]) -> Bool {
  next.schools == data.schools
    and next.children == data.children
    and (every child in 0..data.children.size {
      every school in 0..data.schools.size {
        holds(next, child, school) == attends(data, ranks, child, school)
      }
    })
    and every child in 0..data.children.size {
      every rival in 0..data.children.size {
        wins_tie(next, next_seed, child, rival) == wins_tie(data, seed, child, rival)
      }
    }
}

proof fn same_enrollment(data: Round, next: Round, ranks: [Size]) {
  require next.children == data.children
  claim every school in 0..data.schools.size {
    enrollment(next, ranks, school) == enrollment(data, ranks, school)
  }
}

proof fn still_just(data: Round, seed: [u8], ranks: [Size], next: Round, next_seed: [u8]) {
  require is_rerun(data, seed, ranks, next, next_seed), lists_no_school_twice(data)
  require is_just(data, seed, ranks), is_within_quotas(data, ranks)
  claim is_just(next, next_seed, ranks) and is_within_quotas(next, ranks)
}

// Nobody does worse in `better`, so whoever misses a school there missed it before, and was behind
// everybody who now holds a seat in it.
proof fn was_just(
  data: Round,
  seed: [u8],
  ranks: [Size],
  next: Round,
  next_seed: [u8],
  better: [Size],
) {
  require is_rerun(data, seed, ranks, next, next_seed), lists_no_school_twice(data)
  require is_just(data, seed, ranks),
    is_just(next, next_seed, better),
    is_within_quotas(next, better)
  require every at, rank in better { rank <= ranks[at] }
  claim is_just(data, seed, better)

  same_enrollment(data, next, better)
}

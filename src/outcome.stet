// Draws the lottery for a district, runs the match, and puts the names back on its result.
part promises, proofs/outcome

import ./district { Child, District, School }
import ./lottery
import ./matching { Choice, Intake, Market, QuotasTooSmall, Shortfall, Standing, sibling_group }

// `placements` is sorted by the child's id, and `intakes` has an item for each of `schools`.
pub type Outcome {
  pub readonly seed: Text,
  pub readonly schools: List<School>,
  pub readonly intakes: List<Intake>,
  pub readonly placements: List<Placement>,
}
  claim @placements.strictly_sorted((a, b) => a.child.id < b.child.id)

// `drawn` is how many children came before this one in the lottery, and `rank` is the index of the
// choice that the child got, or the size of their list if they got none.
pub data Placement { child: Child, drawn: Size, rank: Size }

pub fn Placement.seat(self) -> Choice? { @child.choices.get(@rank) }

pub fn Outcome.find(self, id: Str) -> read Placement? {
  // A family gets their own child's result, and every child who applied is found.
  claim if result is some(found) { found.child.id == id and @placements.has(found) }
  claim (result is not none) == @placements.any(each => each.child.id == id)

  placement = try @placements.get(@placements.partition_point(each => each.child.id < id))
  if placement.child.id == id { placement } else { none }
}

// Families see the lottery counted from 1.
pub fn lottery_number(drawn: Size) -> Int { drawn + 1 }

// Numbers the children by their positions in the lottery, which is how `assign` breaks ties.
fn market_of(data: District, drawn: [Size]) -> Market {
  proved require drawn.size == data.children.size and is_numbering(drawn)
  claim is_market_of(data, drawn, result)

  var choices = List.filled(drawn.size, List<Choice>())
  for at, child in data.children { choices[drawn[at]] = child.choices }
  Market { seats: data.schools.map(school => school.seats), choices }
}

pub fn decide(data: District, seed: Str) -> Outcome {
  claim terminates
  claim never panics

  // Each child gets their own result back, with the lottery number that their ticket gives them.
  claim if succeeds {
    result.seed == seed
      and result.schools == data.schools
      and result.placements.map(each => each.child) == data.children
  }

  claim if succeeds {
    lottery.is_draw(
      seed,
      data.children.map(child => child.id),
      result.placements.map(each => each.drawn),
    )
  }

  // These terms are defined in promises.stet.
  claim if succeeds { is_just(data, seed, ranks_of(result)) }
  claim if succeeds { is_within_quotas(data, ranks_of(result)) }
  claim if succeeds { is_best(data, seed, ranks_of(result)) }

  // The broken promise that would hurt most, said without any of the terms above.
  claim if succeeds {
    every placement in result.placements {
      every rank, choice in placement.child.choices {
        choice.group != sibling_group or placement.rank <= rank
      }
    }
  }

  // The cutoffs and the reasons that the letters are written from are true.
  claim if succeeds {
    result.intakes.size == data.schools.size
      and every school, intake in result.intakes { is_cutoff(data, result, school, intake.last) }
  }

  claim if succeeds {
    every placement in result.placements {
      every rank, choice in placement.child.choices {
        rank >= placement.rank or bears_out_letter(data, result, placement.drawn, choice)
      }
    }
  }

  // A refusal is never needless, and its shortfalls are those of the best just match.
  claim if fails {
    every other: List<Size> {
      not (is_just(data, seed, other) and is_within_quotas(data, other))
    }
  }

  claim if fails QuotasTooSmall { shortfalls } {
    any best: List<Size> {
      is_just(data, seed, best)
        and is_best(data, seed, best)
        and are_shortfalls(data, best, shortfalls)
    }
  }

  drawn = lottery.positions(seed, data.children.map(child => child.id))
  market = market_of(data, drawn)
  assignment = matching.assign(market) catch e {
    proof refusal_carries_over(data, seed, drawn, market, e.shortfalls)
    fail e
  }

  var placements = List<Placement>()
  for at, child in data.children {
    placements.push(Placement { child, drawn: drawn[at], rank: assignment.ranks[drawn[at]] })
  }

  spec by_draw = assignment.ranks
  decided = Outcome { seed, schools: data.schools, intakes: assignment.intakes, placements }
  proof carries_over(data, seed, drawn, market, by_draw, ranks_of(decided))
  prove every school, intake in decided.intakes {
    is_cutoff(data, decided, school, intake.last)
  } by {
    cutoff_carries_over(data, drawn, market, by_draw, decided, school, intake)
  }

  prove every at, placement in decided.placements {
    every rank, choice in placement.child.choices {
      rank >= placement.rank or bears_out_letter(data, decided, placement.drawn, choice)
    }
  } by {
    letter_is_borne_out(data, drawn, market, by_draw, decided, at)
  }

  decided
}

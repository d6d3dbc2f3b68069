// Runs the match for a round in the order of its lottery, and puts the names back on its result.
part promises, proofs/outcome

import ./district { Child, School, sibling_group }
import ./lottery { follows_tickets, is_lottery, wins_tie }
import ./matching { Choice, Intake, Market, QuotasTooSmall, Shortfall, Standing }
import ./numbering { child_at, is_numbering, positions_are_taken }
import ./round { History, Round }

// `placements` is sorted by the child's id, and `intakes` has an item for each of `schools`.
pub type Outcome {
  pub readonly seed: Text,
  pub readonly is_later: Bool,
  pub readonly has_twins: Bool,
  pub readonly schools: List<School>,
  pub readonly intakes: List<Intake>,
  pub readonly placements: List<Placement>,
}
  claim @placements.strictly_sorted((a, b) => a.child.id < b.child.id)

// `drawn` is how many children came before this one in the lottery, and `rank` is the index of the
// choice that the child got, or the size of their list if they got none.
pub data Placement { child: Child, history: History, drawn: Size, rank: Size }

pub fn Placement.seat(self) -> Choice? { @child.choices.get(@rank) }

pub fn Outcome.find(self, id: Str) -> read Placement? {
  // A family gets their own child's result, and every child who applied is found.
  claim if result is some(found) { found.child.id == id and @placements.has(found) }
  claim (result is not none) == @placements.any(each => each.child.id == id)

  placement = try @placements.get(@placements.partition_point(each => each.child.id < id))
  if placement.child.id == id { placement } else { none }
}

// A held seat is guaranteed just as a sibling's is.
fn with_held_seat(choices: [Choice], held: Size?) -> List<Choice> {
  choices.map(choice => if choice.school == held {
    Choice { ..choice, group: matching.guaranteed_group }
  } else {
    choice
  })
}

// Numbers the children by their positions in the lottery, which is how `assign` breaks ties.
fn market_of(data: Round, drawn: [Size]) -> Market {
  proved require drawn.size == data.children.size and is_numbering(drawn)
  claim is_market_of(data, drawn, result)

  var choices = List.filled(drawn.size, List<Choice>())
  for at, child in data.children {
    choices[drawn[at]] = with_held_seat(child.choices, data.histories[at].held)
  }

  Market { seats: data.schools.map(school => school.seats), choices }
}

pub fn decide(data: Round, seed: Str) -> Outcome {
  claim terminates
  claim never panics

  // Each child gets their own result back, with the lottery number that they kept or else drew.
  // The lottery's terms are defined in lottery_rules.stet.
  claim if succeeds {
    result.seed == seed
      and result.is_later == data.is_later
      and result.has_twins == (data.families.size > 0)
      and result.schools == data.schools
      and result.placements.map(each => each.child) == data.children
      and result.placements.map(each => each.history) == data.histories
  }

  claim if succeeds {
    is_lottery(data, seed, result.placements.map(each => each.drawn))
  }

  // Without twins, nothing but the tickets orders those who are drawn.
  claim if succeeds and data.families.size == 0 {
    lottery.is_drawn_apart(data, seed, result.placements.map(each => each.drawn))
  }

  // These terms are defined in promises.stet.
  claim if succeeds { is_just(data, seed, ranks_of(result)) }
  claim if succeeds { is_within_quotas(data, ranks_of(result)) }
  claim if succeeds { is_best(data, seed, ranks_of(result)) }

  // The broken promise that would hurt most, said without any of the terms above.
  claim if succeeds {
    every placement in result.placements {
      every rank, choice in placement.child.choices {
        choice.group != sibling_group or placement.rank <= rank
      }
    }
  }

  // A later round takes no seat or number away, and gives a withdrawn child nothing.
  claim if succeeds {
    every placement in result.placements {
      if placement.history.held is some(held) {
        placement.rank < placement.child.choices.size
          and every rank, choice in placement.child.choices {
            choice.school != held or placement.rank <= rank
          }
      }
    }
  }

  claim if succeeds {
    every placement in result.placements {
      (placement.history.drawn is none or placement.history.drawn == placement.drawn)
        and (not placement.history.is_withdrawn or placement.child.choices.size == 0)
    }
  }

  // The cutoffs and the reasons that the letters are written from are true. A later round's letters
  // give no cutoff.
  claim if succeeds {
    result.intakes.size == data.schools.size and every school, intake in result.intakes {
      data.is_later or is_cutoff(data, result, school, intake.last)
    }
  }

  claim if succeeds {
    every placement in result.placements {
      every rank, choice in placement.child.choices {
        rank >= placement.rank or bears_out_letter(data, result, placement.drawn, choice)
      }
    }
  }

  // A refusal is never needless, and its shortfalls are those of the best just match.
  claim if fails {
    every other: List<Size> {
      not (is_just(data, seed, other) and is_within_quotas(data, other))
    }
  }

  claim if fails QuotasTooSmall { shortfalls } {
    any best: List<Size> {
      is_just(data, seed, best)
        and is_best(data, seed, best)
        and are_shortfalls(data, best, shortfalls)
    }
  }

  drawn = lottery.draw(data, seed)
  market = market_of(data, drawn)
  assignment = matching.assign(market) catch e {
    proof refusal_carries_over(data, seed, drawn, market, e.shortfalls)
    fail e
  }

  var placements = List<Placement>()
  for at, child in data.children {
    placements.push(Placement {
      child,
      history: data.histories[at],
      drawn: drawn[at],
      rank: assignment.ranks[drawn[at]],
    })
  }

  spec by_draw = assignment.ranks
  decided = Outcome {
    seed,
    is_later: data.is_later,
    has_twins: not data.families.is_empty(),
    schools: data.schools,
    intakes: assignment.intakes,
    placements,
  }

  proof carries_over(data, seed, drawn, market, by_draw, ranks_of(decided))
  prove every school, intake in decided.intakes {
    if not data.is_later { is_cutoff(data, decided, school, intake.last) }
  } by {
    cutoff_carries_over(data, drawn, market, by_draw, decided, school, intake)
  }

  prove every at, placement in decided.placements {
    every rank, choice in placement.child.choices {
      rank >= placement.rank or bears_out_letter(data, decided, placement.drawn, choice)
    }
  } by {
    letter_is_borne_out(data, drawn, market, by_draw, decided, at)
  }

  decided
}

// A round in which nothing has changed has a match, and moves nobody, whatever its seed.
pub proof fn unchanged_round_moves_nobody(data: Round, seed: Text, next: Round, next_seed: Text) {
  require lists_no_school_twice(data)
  claim if match_of(data, seed) is some(decided) and repeats(decided, next) {
    match_of(next, next_seed) is some(again) and ranks_of(again) == ranks_of(decided)
  }

  if match_of(data, seed) is some(decided) and repeats(decided, next) {
    lottery.kept_numbers_decide(next, next_seed)
    prove is_rerun(data, seed, ranks_of(decided), next, next_seed)
    still_just(data, seed, ranks_of(decided), next, next_seed)
    if match_of(next, next_seed) is some(again) {
      was_just(data, seed, ranks_of(decided), next, next_seed, ranks_of(again))
    }
  }
}

// Deferred acceptance. Schools and children are only numbers here, and the children are numbered
// in the order of the lottery, so that a lower number wins a tie.
part fairness, proofs/matching

// A priority group at one school. A lower number is a higher priority.
pub type Group = Size

// The children who are guaranteed a seat at the school. They rank first.
pub const guaranteed_group: Group = 0

// A school on a child's list, and the child's group at that school.
pub data Choice { school: Size, group: Group }

// The seats at each school, and each child's choices with the favorite first.
pub data Market { seats: List<Size>, choices: List<List<Choice>> }
  where every list in choices {
    every choice in list { choice.school < seats.size }
  }

// A child's place in the order of one school. `drawn` is their position in the lottery, and so also
// their index in the Market.
pub data Standing { group: Group, drawn: Size }

// `ranks` has the index of the choice that each child got, or the size of their list if they got
// none. `intakes` has an item for each school.
pub data Assignment { ranks: List<Size>, intakes: List<Intake> }

// How many children a school admitted, and the one among them with the lowest priority.
pub data Intake { admitted: Size, last: Standing? }

// A school that is `seats` short of what its guarantees need.
pub data Shortfall { school: Size, seats: Size }

pub data QuotasTooSmall { shortfalls: List<Shortfall> }

fn is_behind(a: Standing, b: Standing) -> Bool {
  a.group > b.group or (a.group == b.group and a.drawn > b.drawn)
}

// The state of a match that is under way. `ranks` covers the children who have started to apply. A
// school's shortlist has those whom it would admit so far, with the lowest priority on top.
type Progress { ranks: List<Size>, shortlists: List<Heap<Standing>> }

// Has a school consider one more applicant, and returns the child whom it turns away, if any.
fn consider(edit shortlist: Heap<Standing>, seats: Size, applicant: Standing) -> Standing? {
  proved require is_heap(shortlist.items(), is_behind)
  claim is_heap(shortlist.items(), is_behind)
  claim result is none
    or result is some(last)
      and turns_away((old shortlist).items(), shortlist.items(), seats, applicant, last)
  claim result is not none or takes_in((old shortlist).items(), shortlist.items(), seats, applicant)

  shortlist.push(applicant, is_behind)
  if shortlist.size <= seats { return none }

  // A child with a guarantee stays even beyond the quota. Any excess at the end is the school's
  // shortfall, which would spill over and be counted at other schools too if they were sent on.
  last = shortlist.peek() else panic("the child who just applied is on the shortlist")
  proof heap_root_is_minimum(shortlist.items(), is_behind)
  if last.group == guaranteed_group { return none }
  shortlist.pop(is_behind)
}

// Has the child apply to their favorite remaining school, and returns whoever is turned away.
fn Progress.apply(edit self, market: Market, child: Size) -> Size? {
  proved require child < @ranks.size and is_sound(market, @ranks, @shortlists, child)
  claim @ranks.size == old @ranks.size
  claim if result is some(next) { next < @ranks.size }
  claim @ranks.sum() == old @ranks.sum() + Int(result is not none)
  claim is_sound(market, @ranks, @shortlists, result else nobody)

  spec before = @shortlists
  choice = market.choices[child].get(@ranks[child]) else return none

  applicant = Standing { group: choice.group, drawn: child }
  turned_away = consider(edit @shortlists[choice.school], market.seats[choice.school], applicant)
    else return none

  spec ranks = @ranks
  proof after_turning_away(
    market,
    @ranks,
    choice.school,
    before[choice.school].items(),
    @shortlists[choice.school].items(),
    applicant,
    turned_away,
  )

  @ranks[turned_away.drawn] += 1
  proof still_unbeaten(
    market,
    ranks,
    @ranks,
    choice.school,
    @shortlists[choice.school].items(),
    turned_away,
  )
  prove every school in 0..@shortlists.size {
    is_right_shortlist(market, @ranks, turned_away.drawn, school, @shortlists[school].items())
  } by {
    after_moving_on(market, ranks, @ranks, turned_away.drawn, school, @shortlists[school].items())
  }

  turned_away.drawn
}

fn Progress.enter(edit self, market: Market) {
  proved require @ranks.size < market.choices.size and is_sound(market, @ranks, @shortlists, nobody)
  claim @ranks.size == old @ranks.size + 1
  claim is_sound(market, @ranks, @shortlists, old @ranks.size)

  spec ranks = @ranks
  @ranks.push(0)
  prove every school in 0..@shortlists.size {
    is_right_shortlist(market, @ranks, ranks.size, school, @shortlists[school].items())
  } by {
    after_entering(market, ranks, @ranks, school, @shortlists[school].items())
  }
}

// The children enter one at a time, and each chain of moves runs out before the next one enters.
// That ends in the same match as rounds in which everybody applies at once.
fn defer_acceptance(market: Market) -> Progress {
  claim result.ranks.size == market.choices.size
  claim is_sound(market, result.ranks, result.shortlists, nobody)

  var progress = Progress {
    ranks: [],
    shortlists: List.filled(market.seats.size, Heap<Standing>()),
  }

  for newcomer in 0..market.choices.size {
    invariant progress.ranks.size == newcomer

    // Between chains, the match is the best fair one for the children who have entered.
    invariant is_sound(market, progress.ranks, progress.shortlists, nobody)

    progress.enter(market)
    var moving: Size? = newcomer
    while moving is some(child) {
      invariant progress.ranks.size == newcomer + 1 and (moving else nobody) <= newcomer
      invariant is_sound(market, progress.ranks, progress.shortlists, moving else nobody)

      decreases most_moves(market, newcomer + 1) - progress.ranks.sum() + Int(moving is not none)

      moving = progress.apply(market, child)
    }
  }

  progress
}

fn find_shortfalls(seats: [Size], intakes: [Intake]) -> List<Shortfall> {
  proved require seats.size == intakes.size
  claim every each in result {
    each.school < seats.size
      and each.seats > 0
      and seats[each.school] + each.seats == intakes[each.school].admitted
  }

  claim every at, intake in intakes {
    intake.admitted <= seats[at] or any each in result { each.school == at }
  }

  var shortfalls = List<Shortfall>()
  for school, intake in intakes {
    if intake.admitted > seats[school] {
      shortfalls.push(Shortfall { school, seats: intake.admitted - seats[school] })
    }
  }

  shortfalls
}

// Fails if some school has fewer seats than children who need their guaranteed seat there.
pub fn assign(market: Market) -> Assignment {
  claim terminates
  claim never panics

  // These terms are defined in fairness.stet.
  claim if succeeds { is_fair(market, result.ranks) }
  claim if succeeds { fits_quotas(market, result.ranks) }
  claim if succeeds { is_unbeaten(market, result.ranks) }

  // The broken promise that would hurt most, said without any of the terms above.
  claim if succeeds {
    every child, list in market.choices {
      every rank, choice in list {
        choice.group != guaranteed_group or result.ranks[child] <= rank
      }
    }
  }

  // A refusal is never needless, and its shortfalls are those of the best fair match.
  claim if fails {
    every other: List<Size> { not (is_fair(market, other) and fits_quotas(market, other)) }
  }

  claim if fails QuotasTooSmall { shortfalls } {
    any best: List<Size> {
      is_fair(market, best)
        and is_unbeaten(market, best)
        and lists_shortfalls(market, best, shortfalls)
    }
  }

  // The numbers that families are told are those of the children who were placed.
  claim if succeeds {
    result.intakes.size == market.seats.size
      and every school, intake in result.intakes { describes(market, result.ranks, school, intake) }
  }

  Progress { ranks, shortlists } = defer_acceptance(market)
  intakes = shortlists.map(heap => Intake { admitted: heap.size, last: heap.peek() })
  prove every school in 0..shortlists.size {
    is_fair_at(market, ranks, school) and describes(market, ranks, school, intakes[school])
  } by {
    at_the_end(market, ranks, school, shortlists[school].items(), intakes[school])
  }

  shortfalls = find_shortfalls(market.seats, intakes)
  if not shortfalls.is_empty() {
    prove every other: List<Size> {
      if is_fair(market, other) { not fits_quotas(market, other) }
    } by {
      shortfall_is_unavoidable(market, ranks, other, shortfalls[0].school)
    }

    fail QuotasTooSmall { shortfalls }
  }

  prove every child, list in market.choices {
    every rank, choice in list {
      choice.group != guaranteed_group or not missed(market, ranks, child, rank, choice.school)
    }
  }

  Assignment { ranks, intakes }
}

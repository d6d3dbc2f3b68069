// The rules of a match, in the terms that the claims use. None of this runs, and it shares no
// function with the code that it judges. `ranks` is as in an Assignment.
part of matching

pub spec fn is_placed(market: Market, ranks: [Size], child: Int, school: Int) -> Bool {
  0 <= child < ranks.size
    and child < market.choices.size
    and ranks[child] < market.choices[child].size
    and market.choices[child][ranks[child]].school == school
}

// The child's group at the school where they are placed, or -1 if they have no place.
pub spec fn group_of(market: Market, ranks: [Size], child: Int) -> Int {
  if 0 <= child < ranks.size
      and child < market.choices.size
      and ranks[child] < market.choices[child].size {
    market.choices[child][ranks[child]].group
  } else {
    -1
  }
}

pub spec fn admitted(market: Market, ranks: [Size], school: Int) -> Int {
  range_list(0, market.choices.size).count(child => is_placed(market, ranks, child, school))
}

// The better group has priority, and within a group, whoever came first in the lottery.
pub spec fn outranks(group: Int, child: Int, other_group: Int, other: Int) -> Bool {
  if group == other_group { child < other } else { group < other_group }
}

// Whether the child's choice at index `rank` is this school, and is better than what they got.
pub spec fn missed(market: Market, ranks: [Size], child: Int, rank: Int, school: Int) -> Bool {
  0 <= child < ranks.size
    and child < market.choices.size
    and 0 <= rank < ranks[child]
    and rank < market.choices[child].size
    and market.choices[child][rank].school == school
}

// Every child has one of their choices, or no place.
pub spec fn is_complete(market: Market, ranks: [Size]) -> Bool {
  ranks.size == market.choices.size
    and every child, rank in ranks { rank <= market.choices[child].size }
}

// A child only misses a school if they have no guarantee there, it's full, and everybody in it has
// higher priority. It only goes over its quota if everybody in it has a guarantee.
pub spec fn is_fair_at(market: Market, ranks: [Size], school: Int) -> Bool {
  0 <= school < market.seats.size
    and (every child: Int {
      every rank: Int {
        if missed(market, ranks, child, rank, school) {
          market.choices[child][rank].group != guaranteed_group
            and admitted(market, ranks, school) >= market.seats[school]
            and every other: Int {
              if is_placed(market, ranks, other, school) {
                outranks(
                  group_of(market, ranks, other),
                  other,
                  market.choices[child][rank].group,
                  child,
                )
              }
            }
        }
      }
    })
    and (admitted(market, ranks, school) <= market.seats[school] or every child: Int {
      if is_placed(market, ranks, child, school) {
        group_of(market, ranks, child) == guaranteed_group
      }
    })
}

pub spec fn is_fair(market: Market, ranks: [Size]) -> Bool {
  is_complete(market, ranks)
    and every school in 0..market.seats.size { is_fair_at(market, ranks, school) }
}

pub spec fn fits_quotas(market: Market, ranks: [Size]) -> Bool {
  every school, seats in market.seats { admitted(market, ranks, school) <= seats }
}

// The intake has the school's count, and the child there whom all of the others outrank.
pub spec fn describes(market: Market, ranks: [Size], school: Int, intake: Intake) -> Bool {
  intake.admitted == admitted(market, ranks, school) and match intake.last {
    none => intake.admitted == 0
    some(last) => is_placed(market, ranks, last.drawn, school)
      and group_of(market, ranks, last.drawn) == last.group
      and every other: Int {
        if is_placed(market, ranks, other, school) and other != last.drawn {
          outranks(group_of(market, ranks, other), other, last.group, last.drawn)
        }
      }
  }
}

// No fair match gives any of these children a school that they prefer.
pub spec fn is_unbeaten(market: Market, ranks: [Size]) -> Bool {
  ranks.size <= market.choices.size and every other: List<Size> {
    if is_fair(market, other) {
      every child, rank in ranks { rank <= other[child] }
    }
  }
}

// The shortfalls name just the schools that are over their quotas, and say by how much.
pub spec fn lists_shortfalls(market: Market, ranks: [Size], shortfalls: [Shortfall]) -> Bool {
  (every each in shortfalls {
    each.school < market.seats.size
      and each.seats > 0
      and each.seats == admitted(market, ranks, each.school) - market.seats[each.school]
  })
    and every school, seats in market.seats {
      admitted(market, ranks, school) <= seats or any each in shortfalls { each.school == school }
    }
}

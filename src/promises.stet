// The rules of a match again, as a family would check them in an appeal: by ids and tickets, with
// no renumbering. None of this runs. `ranks` has an item for each of the round's children, which
// is the index of the choice that they got, or the size of their list if they got none.
// What it means to win a tie is in lottery_rules.stet.
part of outcome

pub spec fn ranks_of(decided: Outcome) -> [Size] { decided.placements.map(each => each.rank) }

// The choice that the child got, if any.
pub spec fn seat_of(data: Round, ranks: [Size], child: Int) -> Choice? {
  if 0 <= child < ranks.size and child < data.children.size {
    data.children[child].choices.get(ranks[child])
  } else {
    none
  }
}

pub spec fn attends(data: Round, ranks: [Size], child: Int, school: Int) -> Bool {
  seat_of(data, ranks, child) is some(seat) and seat.school == school
}

pub spec fn enrollment(data: Round, ranks: [Size], school: Int) -> Int {
  range_list(0, data.children.size).count(child => attends(data, ranks, child, school))
}

// Whether the child holds a seat at this school from the last round.
pub spec fn holds(data: Round, child: Int, school: Int) -> Bool {
  0 <= child < data.histories.size and data.histories[child].held is some(held) and held == school
}

pub spec fn is_guaranteed(data: Round, child: Int, choice: Choice) -> Bool {
  choice.group == sibling_group or holds(data, child, choice.school)
}

// Whether this child, at the school that they got, has priority over a rival in some group there.
pub spec fn is_ahead(
  data: Round,
  seed: [u8],
  ranks: [Size],
  child: Int,
  rival: Int,
  group: Int,
) -> Bool {
  seat_of(data, ranks, child) is some(seat)
    and (seat.group < group or (seat.group == group and wins_tie(data, seed, child, rival)))
}

// A child may only miss a school if they have no guarantee there, it's full, and everybody in it
// held their seat or has higher priority.
pub spec fn may_miss(data: Round, seed: [u8], ranks: [Size], child: Int, choice: Choice) -> Bool {
  not is_guaranteed(data, child, choice)
    and choice.school < data.schools.size
    and enrollment(data, ranks, choice.school) >= data.schools[choice.school].seats
    and every other in 0..data.children.size {
      if attends(data, ranks, other, choice.school) {
        holds(data, other, choice.school) or is_ahead(data, seed, ranks, other, child, choice.group)
      }
    }
}

// Nobody has grounds for an appeal. A school may be over its quota, if all its seats are
// guaranteed.
pub spec fn is_just(data: Round, seed: [u8], ranks: [Size]) -> Bool {
  ranks.size == data.children.size
    and (every at, child in data.children {
      ranks[at] <= child.choices.size
        and every rank in 0..ranks[at] { may_miss(data, seed, ranks, at, child.choices[rank]) }
    })
    and every at, school in data.schools {
      enrollment(data, ranks, at) <= school.seats or every child in 0..data.children.size {
        if seat_of(data, ranks, child) is some(seat) {
          seat.school != at or is_guaranteed(data, child, seat)
        }
      }
    }
}

pub spec fn is_within_quotas(data: Round, ranks: [Size]) -> Bool {
  every at, school in data.schools { enrollment(data, ranks, at) <= school.seats }
}

// No just match gives any child a school that they prefer.
pub spec fn is_best(data: Round, seed: [u8], ranks: [Size]) -> Bool {
  ranks.size == data.children.size and every other: List<Size> {
    if is_just(data, seed, other) {
      every at, rank in ranks { rank <= other[at] }
    }
  }
}

// The shortfalls name just the schools that are over their quotas, and say by how much.
pub spec fn are_shortfalls(data: Round, ranks: [Size], shortfalls: [Shortfall]) -> Bool {
  (every each in shortfalls {
    each.school < data.schools.size
      and each.seats > 0
      and each.seats == enrollment(data, ranks, each.school) - data.schools[each.school].seats
  })
    and every at, school in data.schools {
      enrollment(data, ranks, at) <= school.seats or any each in shortfalls { each.school == at }
    }
}

// A school's cutoff is the group and the lottery position of a child who really is there, and whom
// all of the others there are ahead of. It has none only if it admitted nobody.
pub spec fn is_cutoff(data: Round, decided: Outcome, school: Int, cutoff: Standing?) -> Bool {
  ranks = ranks_of(decided)
  last = cutoff else return enrollment(data, ranks, school) == 0
  any at, placement in decided.placements {
    seat_of(data, ranks, at) is some(seat)
      and seat.school == school
      and seat.group == last.group
      and placement.drawn == last.drawn
      and every other in 0..data.children.size {
        if other != at and attends(data, ranks, other, school) {
          is_ahead(data, decided.seed, ranks, other, at, last.group)
        }
      }
  }
}

// What a letter says of a school that the child missed: that it has no seats, or that it filled
// them, down to an earlier group than the child's or a lower number in the same one.
pub spec fn bears_out_letter(data: Round, decided: Outcome, drawn: Int, choice: Choice) -> Bool {
  school = data.schools.get(choice.school) else return false
  intake = decided.intakes.get(choice.school) else return false
  last = intake.last else return school.seats == 0
  enrollment(data, ranks_of(decided), choice.school) == school.seats
    and (last.group < choice.group or (last.group == choice.group and last.drawn < drawn))
}

// Whether `next` is the round after this outcome, with nothing changed in between.
pub spec fn repeats(decided: Outcome, next: Round) -> Bool {
  next.schools == decided.schools
    and next.children == decided.placements.map(each => each.child)
    and every at, placement in decided.placements {
      next.histories[at].drawn == placement.drawn
        and next.histories[at].held == placement.child.choices.get(placement.rank)?.school
    }
}

// Why deferred acceptance is fair. At any moment, at most one child is `moving`: they count as
// placed at the school that they will ask next, but aren't on its shortlist yet.
part of matching

const nobody: Int = -1

spec fn is_shortlisted(
  market: Market,
  ranks: [Size],
  moving: Int,
  school: Int,
  standing: Standing,
) -> Bool {
  standing.drawn != moving
    and is_placed(market, ranks, standing.drawn, school)
    and group_of(market, ranks, standing.drawn) == standing.group
}

spec fn all_outrank(shortlist: [Standing], group: Int, child: Int) -> Bool {
  every each: Standing {
    if shortlist.count_of(each) > 0 { outranks(each.group, each.drawn, group, child) }
  }
}

spec fn all_guaranteed(shortlist: [Standing]) -> Bool {
  every each: Standing {
    if shortlist.count_of(each) > 0 { each.group == guaranteed_group }
  }
}

// Whether a school with this shortlist has good reason to turn this one away.
spec fn may_refuse(shortlist: [Standing], seats: Int, group: Int, child: Int) -> Bool {
  group != guaranteed_group and shortlist.size >= seats and all_outrank(shortlist, group, child)
}

// What is true of each school between any two moves.
spec fn is_right_shortlist(
  market: Market,
  ranks: [Size],
  moving: Int,
  school: Int,
  shortlist: [Standing],
) -> Bool {
  opaque
  0 <= school < market.seats.size
    and (every each: Standing {
      shortlist.count_of(each) == Int(is_shortlisted(market, ranks, moving, school, each))
    })
    and shortlist.size + Int(is_placed(market, ranks, moving, school))
      == admitted(market, ranks, school)
    and (shortlist.size <= market.seats[school] or all_guaranteed(shortlist))
    and every child: Int {
      every rank: Int {
        if missed(market, ranks, child, rank, school) {
          may_refuse(shortlist, market.seats[school], market.choices[child][rank].group, child)
        }
      }
    }
}

spec fn is_sound(market: Market, ranks: [Size], shortlists: [Heap<Standing>], moving: Int) -> Bool {
  shortlists.size == market.seats.size
    and ranks.size <= market.choices.size
    and is_unbeaten(market, ranks)
    and (every child, rank in ranks { rank <= market.choices[child].size })
    and (every school in 0..shortlists.size { is_heap(shortlists[school].items(), is_behind) })
    and every school in 0..shortlists.size {
      is_right_shortlist(market, ranks, moving, school, shortlists[school].items())
    }
}

// The two things that a school can do with an applicant.
spec fn takes_in(before: [Standing], after: [Standing], seats: Int, applicant: Standing) -> Bool {
  after.size == before.size + 1
    and (every each: Standing {
      after.count_of(each) == before.count_of(each) + Int(each == applicant)
    })
    and (after.size <= seats or all_guaranteed(after))
}

spec fn turns_away(
  before: [Standing],
  after: [Standing],
  seats: Int,
  applicant: Standing,
  last: Standing,
) -> Bool {
  after.size == before.size
    and after.size >= seats
    and last.group != guaranteed_group
    and (every each: Standing {
      after.count_of(each) + Int(each == last) == before.count_of(each) + Int(each == applicant)
    })
    and every each: Standing {
      if after.count_of(each) > 0 { not outranks(last.group, last.drawn, each.group, each.drawn) }
    }
}

// A change to one child's rank changes a school's count by that child alone.
proof fn admitted_changes(market: Market, before: [Size], after: [Size], child: Int, school: Int) {
  require 0 <= child < market.choices.size
  require every other: Int {
    other == child
      or is_placed(market, before, other, school) == is_placed(market, after, other, school)
  }

  claim admitted(market, before, school) - Int(is_placed(market, before, child, school))
    == admitted(market, after, school) - Int(is_placed(market, after, child, school))

  count_differs_at(
    range_list(0, market.choices.size),
    child,
    each => is_placed(market, before, each, school),
    each => is_placed(market, after, each, school),
  )
}

proof fn after_entering(
  market: Market,
  before: [Size],
  after: [Size],
  school: Int,
  shortlist: [Standing],
) {
  require before.size < market.choices.size, after == before + [0]
  require is_right_shortlist(market, before, nobody, school, shortlist)
  claim is_right_shortlist(market, after, before.size, school, shortlist)

  admitted_changes(market, before, after, before.size, school)
}

proof fn after_turning_away(
  market: Market,
  ranks: [Size],
  school: Int,
  before: [Standing],
  after: [Standing],
  applicant: Standing,
  last: Standing,
) {
  require 0 <= school < market.seats.size
  require is_right_shortlist(market, ranks, applicant.drawn, school, before)
  require is_shortlisted(market, ranks, nobody, school, applicant)
  require turns_away(before, after, market.seats[school], applicant, last)
  claim is_shortlisted(market, ranks, nobody, school, last)
  claim may_refuse(after, market.seats[school], last.group, last.drawn)
  claim is_right_shortlist(market, ranks, last.drawn, school, after)
}

proof fn after_moving_on(
  market: Market,
  before: [Size],
  after: [Size],
  child: Int,
  school: Int,
  shortlist: [Standing],
) {
  require 0 <= school < market.seats.size, 0 <= child < before.size <= market.choices.size
  require after.size == before.size,
    every other in 0..before.size { after[other] == before[other] + Int(other == child) }
  require is_right_shortlist(market, before, child, school, shortlist)
  require if is_placed(market, before, child, school) {
    may_refuse(shortlist, market.seats[school], group_of(market, before, child), child)
  }

  claim is_right_shortlist(market, after, child, school, shortlist)
}

proof fn placed_is_shortlisted(
  market: Market,
  ranks: [Size],
  moving: Int,
  school: Int,
  shortlist: [Standing],
  child: Int,
) {
  require is_right_shortlist(market, ranks, moving, school, shortlist)
  require is_placed(market, ranks, child, school), child != moving
  claim shortlist.count_of(Standing { group: group_of(market, ranks, child), drawn: child }) > 0
}

proof fn at_the_end(
  market: Market,
  ranks: [Size],
  school: Int,
  shortlist: [Standing],
  intake: Intake,
) {
  require is_right_shortlist(market, ranks, nobody, school, shortlist)
  require intake.admitted == shortlist.size, intake.last == shortlist.first()
  require every each in shortlist { not is_behind(each, shortlist[0]) }
  claim is_fair_at(market, ranks, school)
  claim describes(market, ranks, school, intake)

  prove every child: Int {
    if is_placed(market, ranks, child, school) {
      shortlist.count_of(Standing { group: group_of(market, ranks, child), drawn: child }) > 0
    }
  }
}

// Gale and Shapley's argument. If some fair match gave `last` this school, it would also have to
// give it to everybody on the shortlist, since they outrank `last` and can do no better. That
// is more children than there are seats.
proof fn no_fair_match_admits(
  market: Market,
  ranks: [Size],
  other: [Size],
  school: Int,
  shortlist: [Standing],
  last: Standing,
) {
  require ranks.size <= market.choices.size, 0 <= school < market.seats.size
  require is_right_shortlist(market, ranks, last.drawn, school, shortlist)
  require is_shortlisted(market, ranks, nobody, school, last)
  require may_refuse(shortlist, market.seats[school], last.group, last.drawn)
  require is_fair(market, other), every child, rank in ranks { rank <= other[child] }
  claim other[last.drawn] != ranks[last.drawn]

  if other[last.drawn] == ranks[last.drawn] {
    prove is_fair_at(market, other, school) and is_placed(market, other, last.drawn, school)
    prove every child: Int {
      if is_placed(market, ranks, child, school) { is_placed(market, other, child, school) }
    } by {
      if child != last.drawn {
        placed_is_shortlisted(market, ranks, last.drawn, school, shortlist, child)
      }
    }
  }
}

proof fn still_unbeaten(
  market: Market,
  before: [Size],
  after: [Size],
  school: Int,
  shortlist: [Standing],
  last: Standing,
) {
  require before.size <= market.choices.size, 0 <= school < market.seats.size
  require is_right_shortlist(market, before, last.drawn, school, shortlist)
  require is_shortlisted(market, before, nobody, school, last)
  require may_refuse(shortlist, market.seats[school], last.group, last.drawn)
  require is_unbeaten(market, before)
  require after.size == before.size,
    every other in 0..before.size { after[other] == before[other] + Int(other == last.drawn) }
  claim is_unbeaten(market, after)

  prove every other: List<Size> {
    if is_fair(market, other) { other[last.drawn] != before[last.drawn] }
  } by {
    no_fair_match_admits(market, before, other, school, shortlist, last)
  }
}

// All who are at a school that is over its quota have a guarantee. They can do no better, and may
// do no worse.
proof fn shortfall_is_unavoidable(market: Market, ranks: [Size], other: List<Size>, school: Int) {
  require is_fair(market, ranks), is_unbeaten(market, ranks), is_fair(market, other)
  require 0 <= school < market.seats.size, admitted(market, ranks, school) > market.seats[school]
  claim admitted(market, other, school) >= admitted(market, ranks, school)

  prove every child: Int {
    if is_placed(market, ranks, child, school) { is_placed(market, other, child, school) }
  }
}

// Each move uses up one of the choices, which is why the moves come to an end.
spec fn most_moves(market: Market, children: Int) -> Int {
  range_list(0, children)
    .sum(child => if 0 <= child < market.choices.size { market.choices[child].size } else { 0 })
}

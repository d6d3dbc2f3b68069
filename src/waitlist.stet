// Who is waiting for each school, and in what order.
import ./matching { Group }
import ./outcome { Outcome }

// A child on one school's list. `placement` is an index into the Outcome's placements.
pub data Waiting { group: Group, drawn: Size, placement: Size }

// Whether this stands for a child who prefers the school to their result, in their group there.
spec fn is_waiting(decided: Outcome, school: Int, waiting: Waiting) -> Bool {
  decided.placements.get(waiting.placement) is some(placement)
    and placement.drawn == waiting.drawn
    and any rank, choice in placement.child.choices {
      rank < placement.rank and choice.school == school and choice.group == waiting.group
    }
}

spec fn is_in_order(list: [Waiting]) -> Bool {
  list.sorted((a, b) => matching.outranks(a.group, a.drawn, b.group, b.drawn))
}

// Returns, for each school, the children who prefer it to their result, with the next in line
// first.
pub fn lists(decided: Outcome) -> List<List<Waiting>> {
  claim result.size == decided.schools.size
  claim every school, list in result {
    every waiting: Waiting { list.has(waiting) == is_waiting(decided, school, waiting) }
  }

  claim every list in result { is_in_order(list) }

  var by_school = List.filled(decided.schools.size, List<Waiting>())
  for at, placement in decided.placements {
    invariant every school, list in by_school {
      every each: Waiting {
        list.has(each) == (each.placement < at and is_waiting(decided, school, each))
      }
    }

    for rank in 0..placement.rank {
      invariant every school, list in by_school {
        every each: Waiting {
          list.has(each)
            == ((each.placement < at and is_waiting(decided, school, each))
              or (each.placement == at
                and each.drawn == placement.drawn
                and any done, missed in placement.child.choices {
                  done < rank and missed.school == school and missed.group == each.group
                }))
        }
      }

      choice = placement.child.choices[rank]
      by_school[choice.school].push(Waiting {
        group: choice.group,
        drawn: placement.drawn,
        placement: at,
      })
    }
  }

  for edit list in by_school { list.sort_by(each => (each.group, each.drawn)) }
  by_school
}

// Returns the position, counted from 1, of the child on this list who has this group and draw.
pub fn position(list: [Waiting], group: Group, drawn: Size) -> Int {
  claim if is_in_order(list) {
    every at, each in list {
      (at + 1 < result) == matching.outranks(each.group, each.drawn, group, drawn)
    }
  }

  list.partition_point(each => (each.group, each.drawn) < (group, drawn)) + 1
}

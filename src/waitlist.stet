// Who is waiting for each school, and in what order.
import ./matching { Group }
import ./outcome { Outcome }

// A child on one school's list. `placement` is an index into the Outcome's placements.
pub data Waiting { group: Group, drawn: Size, placement: Size }

// Returns, for each school, the children who prefer it to their result, with the next in line
// first.
pub fn lists(decided: Outcome) -> List<List<Waiting>> {
  var by_school = List.filled(decided.schools.size, List<Waiting>())
  for at, placement in decided.placements {
    for rank in 0..placement.rank {
      choice = placement.child.choices[rank]
      by_school[choice.school].push(Waiting {
        group: choice.group,
        drawn: placement.drawn,
        placement: at,
      })
    }
  }

  for edit list in by_school { list.sort_by(each => (each.group, each.drawn)) }
  by_school
}

// Returns the position, counted from 1, of the child on this list who has this group and draw.
pub fn position(list: [Waiting], group: Group, drawn: Size) -> Int {
  list.partition_point(each => (each.group, each.drawn) < (group, drawn)) + 1
}

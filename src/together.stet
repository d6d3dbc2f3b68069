// Renumbers a lottery so that twins are next to each other.
import ./numbering { is_numbering }

pub spec fn are_kin(families: [Text?], child: Int, other: Int) -> Bool {
  0 <= child < families.size
    and 0 <= other < families.size
    and (child == other or (families[child] is not none and families[child] == families[other]))
}

// Whether the child would have come before all of the rival's family.
pub spec fn beats_family(apart: [Size], families: [Text?], child: Int, rival: Int) -> Bool {
  0 <= child < apart.size and every other in 0..apart.size {
    if are_kin(families, rival, other) { apart[child] < apart[other] }
  }
}

pub spec fn goes_first(apart: [Size], families: [Text?], child: Int, rival: Int) -> Bool {
  if not (0 <= child < apart.size and 0 <= rival < apart.size) { return false }
  if are_kin(families, child, rival) { return apart[child] < apart[rival] }
  any lead in 0..apart.size {
    are_kin(families, child, lead) and beats_family(apart, families, lead, rival)
  }
}

// `apart` has the position that each child would have had, and `families` has none for a child who
// is numbered alone. The first of a family keeps their place in the order, and the others follow.
pub fn positions(apart: [Size], families: [Text?]) -> List<Size> {
  proved require families.size == apart.size and is_numbering(apart)
  claim result.size == apart.size and is_numbering(result)
  claim every child in 0..apart.size {
    every rival in 0..apart.size {
      (result[child] < result[rival]) == goes_first(apart, families, child, rival)
    }
  }

  leads = lead_positions(apart, families)
  sorted_positions(List.filled_by(apart.size, at => (leads[at], apart[at])))
}

// Returns the position that each key would have if they were sorted.
fn sorted_positions(keys: [(Size, Size)]) -> List<Size> {
  proved require keys.all_distinct(key => key)
  claim result.size == keys.size and is_numbering(result)
  claim every at in 0..keys.size {
    every other in 0..keys.size { (result[at] < result[other]) == (keys[at] < keys[other]) }
  }

  var order = List.filled_by(keys.size, at => Size(at))
  order.sort_by(at => keys[at])

  var drawn = List.filled(keys.size, Size(0))
  for position, at in order {
    invariant every done in 0..position { drawn[order[done]] == done }

    drawn[at] = position
  }

  drawn
}

// Returns, for each child, the lowest position in their family.
fn lead_positions(apart: [Size], families: [Text?]) -> List<Size> {
  proved require families.size == apart.size
  claim are_leads(apart, families, result)

  var lowest = Map<Text, Size>()
  for at, family in families {
    invariant every done in 0..at {
      if families[done] is some(known) { lowest.get(known) is some(low) and low <= apart[done] }
    }

    invariant every known, low in lowest {
      any done in 0..at { families[done] == known and apart[done] == low }
    }

    name = family else continue
    lowest[name] = min(apart[at], lowest.get(name) else apart[at])
  }

  List.filled_by(apart.size, at => if families[at] is some(name) {
    lowest[name]
  } else {
    apart[at]
  })
}

spec fn are_leads(apart: [Size], families: [Text?], leads: [Size]) -> Bool {
  leads.size == apart.size and every child in 0..apart.size {
    (any lead in 0..apart.size {
      are_kin(families, child, lead) and apart[lead] == leads[child]
    })
      and every other in 0..apart.size {
        if are_kin(families, child, other) { leads[child] <= apart[other] }
      }
  }
}

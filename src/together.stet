// Renumbers a lottery so that twins are next to each other.

// `apart` has the position that each child would have had, and `families` has none for a child who
// is numbered alone. The first of a family keeps their place in the order, and the others follow.
pub fn positions(apart: [Size], families: [Text?]) -> List<Size> {
  proved require families.size == apart.size

  leads = lead_positions(apart, families)
  var order = List.filled_by(apart.size, at => Size(at))
  order.sort_by(at => (leads[at], apart[at]))

  var drawn = List.filled(apart.size, Size(0))
  for position, at in order { drawn[at] = position }
  drawn
}

// Returns, for each child, the lowest position in their family.
fn lead_positions(apart: [Size], families: [Text?]) -> List<Size> {
  var lowest = Map<Text, Size>()
  for at, family in families {
    name = family else continue
    lowest[name] = min(apart[at], lowest.get(name) else apart[at])
  }

  List.filled_by(apart.size, at => if families[at] is some(name) {
    lowest[name]
  } else {
    apart[at]
  })
}

// What the rows of the three files mean, in the terms that the claims use. None of this runs. It
// only asks whether a file has some row, and never where.
part of district

// A row's cells, in the order in which README.md lists the columns.
pub type Row = (Text, Text, Text)

// The rows that were read from one file. Only proofs see them, so they take no memory.
pub type Rows = ProofOnly<List<Row>>

// Without this, a function could meet its other claims by reading nothing, or only a part of
// the text, or by leaving rows out.
spec fn are_all_that_were_read(whole: Str, rows: [Row]) -> Bool {
  sheet.for_each_row(text: whole) returned _ and rows.size == sheet.pick_cells.calls.size
}

// The claims share this with the code, so how a `groups` cell is cut into names is only tested.
fn groups_in(cell: Str) -> List<Text>? {
  parse_groups(cell) catch _ { return none }
}

// A proof's text may have any length, but `groups_in` is ordinary code, and takes only one that
// could be in memory. Hence the test of the size, which every real cell passes.
spec fn is_school_of(row: Row, school: School) -> Bool {
  school.id == row.0
    and row.1.bytes.parse_digits(10) == school.seats
    and row.2.size <= Size.max_items()
    and groups_in(row.2) == school.groups
    and school.groups.first() == "sibling"
}

// There is a school for each row, and no other.
spec fn lists_schools(rows: [Row], schools: [School]) -> Bool {
  schools.strictly_sorted((a, b) => a.id < b.id)
    and (every row in rows {
      any school in schools { is_school_of(row, school) }
    })
    and every school in schools {
      any row in rows { is_school_of(row, school) }
    }
}

// Whether this row says that the child gave the school this rank.
spec fn is_choice(row: Row, schools: [School], child: Str, rank: Int, school: Int) -> Bool {
  0 <= school < schools.size
    and row.0 == child
    and row.1.bytes.parse_digits(10) == rank
    and row.2 == schools[school].id
}

// The child's list begins with just the schools that their rows name, each at its rank.
spec fn has_ranking(rows: [Row], schools: [School], child: Child) -> Bool {
  1 <= child.ranked <= child.choices.size
    and child.choices.all_distinct(choice => choice.school)
    and (every at in 0..child.ranked {
      any row in rows {
        is_choice(row, schools, child.id, at + 1, child.choices[at].school)
      }
    })
    and every row in rows {
      row.0 != child.id or any at in 0..child.ranked {
        is_choice(row, schools, child.id, at + 1, child.choices[at].school)
      }
    }
}

// There is a child for each id in the rows, and no other.
spec fn lists_children(rows: [Row], schools: [School], children: [Child]) -> Bool {
  children.strictly_sorted((a, b) => a.id < b.id)
    and (every row in rows {
      any child in children { child.id == row.0 }
    })
    and every child in children { has_ranking(rows, schools, child) }
}

// Whether some row puts the child in this one of the school's groups.
spec fn is_member(rows: [Row], school: School, child: Str, group: Int) -> Bool {
  0 <= group < school.groups.size and any row in rows {
    row.0 == school.id and row.1 == child and row.2 == school.groups[group]
  }
}

// The choice has the best group that a row gives the child there, or else comes after all of them.
spec fn has_best_group(rows: [Row], schools: [School], child: Str, choice: Choice) -> Bool {
  schools.get(choice.school) is some(school)
    and (choice.group == school.groups.size or is_member(rows, school, child, choice.group))
    and every better in 0..choice.group { not is_member(rows, school, child, better) }
}

// Each choice has its group, and the list goes on with just the siblings' schools that it lacked.
spec fn has_priorities(rows: [Row], schools: [School], child: Child) -> Bool {
  (every choice in child.choices { has_best_group(rows, schools, child.id, choice) })
    and (every at in child.ranked..child.choices.size { child.choices[at].group == sibling_group })
    and every at, school in schools {
      not is_member(rows, school, child.id, sibling_group)
        or any choice in child.choices { choice.school == at }
    }
}

// A mistyped row would cost a child their priority, so none may be passed over.
spec fn names_are_known(rows: [Row], schools: [School], children: [Child]) -> Bool {
  every row in rows {
    (any school in schools { school.id == row.0 and school.groups.has(row.2) })
      and any child in children { child.id == row.1 }
  }
}

// The family ranked every school that comes before another, so nothing else decides their order.
spec fn is_ordered_by_family(child: Child) -> Bool { child.choices.size <= child.ranked + 1 }

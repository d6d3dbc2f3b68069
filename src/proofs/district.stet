// Why a district is just what its rows say.
part of district

fn no_rows() -> Rows {
  claim result == []

  proof_only([])
}

// Each file's handler calls this first, so that the claims cover a row that it goes on to skip.
fn note_row(edit rows: Rows, cells: [Str]) {
  proved require cells.size == 3
  claim rows == old rows + [(cells[0], cells[1], cells[2])]

  rows = proof_only(rows + [(cells[0], cells[1], cells[2])])
}

// What has been gathered for a child is just what their rows say, in any order.
spec fn gathers_for(rows: [Row], schools: [School], id: Str, gathered: [ChoiceRow]) -> Bool {
  gathered.size > 0
    and (every each in gathered {
      any row in rows { is_choice(row, schools, id, each.rank, each.school) }
    })
    and every row in rows {
      row.0 != id or any each in gathered { is_choice(row, schools, id, each.rank, each.school) }
    }
}

spec fn gathers(rows: [Row], schools: [School], by_child: Map<Text, List<ChoiceRow>>) -> Bool {
  (every row in rows { by_child.has(row.0) })
    and every id, gathered in by_child { gathers_for(rows, schools, id, gathered) }
}

spec fn has_no_groups(schools: [School], child: Child) -> Bool {
  child.ranked == child.choices.size and has_priorities([], schools, child)
}

spec fn has_valid_list(child: Child) -> Bool {
  child.ranked <= child.choices.size and child.choices.all_distinct(choice => choice.school)
}

spec fn keeps_ranking(before: Child, after: Child) -> Bool {
  after.id == before.id
    and after.ranked == before.ranked
    and after.ranked <= before.choices.size <= after.choices.size
    and has_valid_list(after)
    and every at in 0..after.ranked { after.choices[at].school == before.choices[at].school }
}

spec fn keeps_rankings(before: [Child], after: [Child]) -> Bool {
  after.size == before.size and every at, child in after { keeps_ranking(before[at], child) }
}

// What it does to a child's list to put them in one more group.
spec fn joins(before: Child, after: Child, school: Int, group: Int) -> Bool {
  is_added = group == sibling_group and every choice in before.choices { choice.school != school }
  after.id == before.id
    and after.ranked == before.ranked
    and after.choices.size == before.choices.size + Int(is_added)
    and (not is_added
      or (after.choices[before.choices.size].school == school
        and after.choices[before.choices.size].group == sibling_group))
    and every at, choice in before.choices {
      after.choices[at].school == choice.school
        and after.choices[at].group
          == if choice.school == school { min(choice.group, group) } else { choice.group }
    }
}

// A row of priorities.csv only concerns its own child, at its own school.
proof fn after_priority_row(
  earlier: [Row],
  rows: [Row],
  schools: [School],
  before: Child,
  after: Child,
  id: Str,
  school: Int,
  group: Int,
) {
  require schools.all_distinct(each => each.id), 0 <= school < schools.size
  require 0 <= group < schools[school].groups.size,
    every better in 0..group {
      schools[school].groups[better] != schools[school].groups[group]
    }

  require rows == earlier + [(schools[school].id, id, schools[school].groups[group])]
  require has_priorities(earlier, schools, before)
  require if before.id == id { joins(before, after, school, group) } else { after == before }
  claim has_priorities(rows, schools, after)
}

spec fn same_rows(a: [Row], b: [Row]) -> Bool {
  (every row in a { b.has(row) }) and every row in b { a.has(row) }
}

proof fn same_schools(rows: [Row], other_rows: [Row], a: [School], b: [School]) {
  require same_rows(rows, other_rows), lists_schools(rows, a), lists_schools(other_rows, b)
  claim a == b

  same_members_sorted(a, b, (one, other) => one.id < other.id)
}

proof fn same_ranking(rows: [Row], other_rows: [Row], schools: [School], a: Child, b: Child) {
  require same_rows(rows, other_rows), schools.all_distinct(school => school.id), a.id == b.id
  require has_ranking(rows, schools, a), has_ranking(other_rows, schools, b)
  claim a.ranked <= b.ranked
  claim every at in 0..a.ranked { a.choices[at].school == b.choices[at].school }
}

proof fn same_added(rows: [Row], other_rows: [Row], schools: [School], a: Child, b: Child) {
  require same_rows(rows, other_rows), a.id == b.id, a.ranked == b.ranked
  require has_valid_list(a), has_valid_list(b), every school in schools { school.groups.size > 0 }
  require every at in 0..a.ranked { a.choices[at].school == b.choices[at].school }
  require has_priorities(rows, schools, a), has_priorities(other_rows, schools, b)
  claim every choice in a.choices[a.ranked..] { b.choices[b.ranked..].has(choice) }
}

// The other district has a child with this id, whose list agrees in its ranked and added parts.
proof fn is_in_both(a: Reading, b: Reading, child: Child) {
  require a.district.schools == b.district.schools, a.district.children.has(child)
  require same_rows(a.choice_rows, b.choice_rows), same_rows(a.priority_rows, b.priority_rows)
  claim b.district.children.has(child)

  schools = a.district.schools

  if b.district.children.first_where(each => each.id == child.id) is some(other) {
    // Each ranking begins with the other, so they are the same.
    same_ranking(a.choice_rows, b.choice_rows, schools, child, other)
    same_ranking(b.choice_rows, a.choice_rows, schools, other, child)
    same_added(a.priority_rows, b.priority_rows, schools, child, other)
    same_added(b.priority_rows, a.priority_rows, schools, other, child)
    prove every at in 0..child.choices.size { child.choices[at] == other.choices[at] }
  }
}

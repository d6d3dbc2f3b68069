// Why a district is just what its rows say.
part of district

fn no_rows() -> Rows {
  claim result == []

  proof_only([])
}

// Each file's handler calls this first, so that the claims cover a row that it goes on to skip.
fn note_row(edit rows: Rows, cells: [Str]) {
  proved require cells.size == 3
  claim rows == old rows + [(cells[0], cells[1], cells[2])]

  rows = proof_only(rows + [(cells[0], cells[1], cells[2])])
}

// What has been gathered for a child is just what their rows say, in any order.
spec fn gathers_for(rows: [Row], schools: [School], id: Str, gathered: [ChoiceRow]) -> Bool {
  gathered.size > 0
    and (every each in gathered {
      any row in rows { is_choice(row, schools, id, each.rank, each.school) }
    })
    and every row in rows {
      row.0 != id or any each in gathered { is_choice(row, schools, id, each.rank, each.school) }
    }
}

spec fn gathers(rows: [Row], schools: [School], by_child: Map<Text, List<ChoiceRow>>) -> Bool {
  (every row in rows { by_child.has(row.0) })
    and every id, gathered in by_child { gathers_for(rows, schools, id, gathered) }
}

spec fn has_no_groups(schools: [School], child: Child) -> Bool {
  child.ranked == child.choices.size and has_priorities([], schools, child)
}

spec fn has_valid_list(child: Child) -> Bool {
  child.ranked <= child.choices.size and child.choices.all_distinct(choice => choice.school)
}

spec fn keeps_ranking(before: Child, after: Child) -> Bool {
  after.id == before.id
    and after.ranked == before.ranked
    and after.ranked <= before.choices.size <= after.choices.size
    and has_valid_list(after)
    and every at in 0..after.ranked { after.choices[at].school == before.choices[at].school }
}

spec fn keeps_rankings(before: [Child], after: [Child]) -> Bool {
  after.size == before.size and every at, child in after { keeps_ranking(before[at], child) }
}

// What it does to a child's list to put them in one more group.
spec fn joins(before: Child, after: Child, school: Int, group: Int) -> Bool {
  is_added = group == sibling_group and every choice in before.choices { choice.school != school }
  after.id == before.id
    and after.ranked == before.ranked
    and after.choices.size == before.choices.size + Int(is_added)
    and (not is_added
      or (after.choices[before.choices.size].school == school
        and after.choices[before.choices.size].group == sibling_group))
    and every at, choice in before.choices {
      after.choices[at].school == choice.school
        and after.choices[at].group
          == if choice.school == school { min(choice.group, group) } else { choice.group }
    }
}

// A row of priorities.csv only concerns its own child, at its own school.
proof fn after_priority_row(
  earlier: [Row],
  rows: [Row],
  schools: [School],
  before: Child,
  after: Child,
  id: Str,
  school: Int,
  group: Int,
) {
  require schools.all_distinct(each => each.id), 0 <= school < schools.size
  require 0 <= group < schools[school].groups.size,
    every better in 0..group {
      schools[school].groups[better] != schools[school].groups[group]
    }

  require rows == earlier + [(schools[school].id, id, schools[school].groups[group])]
  require has_priorities(earlier, schools, before)
  require if before.id == id { joins(before, after, school, group) } else { after == before }
  claim has_priorities(rows, schools, after)

  prove every at, each in schools {
    every g: Int {
      is_member(rows, each, before.id, g)
        == (is_member(earlier, each, before.id, g)
          or (before.id == id
            and at == school
            and 0 <= g < each.groups.size
            and each.groups[g] == each.groups[group]))
    }
  }

  prove every choice in after.choices { has_best_group(rows, schools, after.id, choice) }
}

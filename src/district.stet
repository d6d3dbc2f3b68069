// The district's data, checked and put in an order that doesn't depend on the order of its rows.
part rows, proofs/district

import unicode
import ./matching { Choice, Group }
import ./sheet { BadInput, BadRow, Problem }

pub const schools_file: Str = "schools.csv"
pub const choices_file: Str = "choices.csv"
pub const priorities_file: Str = "priorities.csv"

const sibling_name: Str = "sibling"

// The children who have a sibling at the school. This is the first of every school's groups.
pub const sibling_group: Group = matching.guaranteed_group

// Each id's position in a list of schools or children.
pub type Index = Map<Text, Size>

// Both lists are sorted by id, and a Choice's school is an index into `schools`.
pub type District {
  pub readonly schools: List<School>,
  pub readonly children: List<Child>,
  pub readonly child_index: Index,
}
  claim @children.strictly_sorted((a, b) => a.id < b.id)
  claim every child in @children {
    every choice in child.choices { choice.school < @schools.size }
  }
  claim is_index_of(@children, @child_index)

pub fn District.into_lists(take self) -> (List<School>, List<Child>) {
  District { schools, children, .. } = take self
  (schools, children)
}

// The index finds every child, and nobody else.
spec fn is_index_of(children: [Child], index: Index) -> Bool {
  (every id, at in index { at < children.size and children[at].id == id })
    and every at, child in children { index.get(child.id) == at }
}

// A district, and the rows that it was read from. These terms are defined in rows.stet.
pub type Reading {
  pub readonly district: District,
  school_rows: Rows,
  choice_rows: Rows,
  priority_rows: Rows,
}
  claim lists_schools(@school_rows, @district.schools)
  claim lists_children(@choice_rows, @district.schools, @district.children)
  claim names_are_known(@priority_rows, @district.schools, @district.children)
  claim every child in @district.children {
    has_priorities(@priority_rows, @district.schools, child) and is_ordered_by_family(child)
  }

// Files that have the same rows, in any order, give the same district. Nothing else that is read
// from them goes into a match or a letter.
// - It's only tested that they are both accepted, or both refused.
pub proof fn row_order_changes_nothing(a: Reading, b: Reading) {
  require is_permutation(a.school_rows, b.school_rows)
  require is_permutation(a.choice_rows, b.choice_rows)
  require is_permutation(a.priority_rows, b.priority_rows)
  claim a.district == b.district

  same_schools(a.school_rows, b.school_rows, a.district.schools, b.district.schools)

  // Every child of the first district is in the second.
  prove every one in a.district.children { b.district.children.has(one) } by {
    is_in_both(a, b, one)
  }

  // The same holds the other way around, and both lists are sorted.
  prove every one in b.district.children { a.district.children.has(one) } by {
    is_in_both(b, a, one)
  }

  same_members_sorted(a.district.children, b.district.children, (one, other) => one.id < other.id)
}

// `groups` has the names of the priority groups, best first, beginning with the siblings.
pub data School { id: Text, seats: Size, groups: List<Text> }

// The family ranked the first `ranked` choices. Any others were added for a sibling guarantee.
pub data Child { id: Text, choices: List<Choice>, ranked: Size }

// The children who are in none of a school's groups come after all of them.
pub fn School.ungrouped(self) -> Group { @groups.size }

// Reads the texts of the three files, and fails with the problems of the first that has any.
pub fn read(schools_text: Str, choices_text: Str, priorities_text: Str) -> Reading {
  // A Reading's claims are about its own rows, so those have to be the rows of these texts.
  claim if succeeds {
    (any read_schools(text) returned found {
      text == schools_text and found.1 == result.school_rows
    })
      and (any read_choices(text, _) returned found {
        text == choices_text and found.1 == result.choice_rows
      })
      and any read_priorities(text, _, _, _) returned rows {
        text == priorities_text and rows == result.priority_rows
      }
  }

  (schools, school_rows) = read_schools(schools_text)
  (applicants, choice_rows) = read_choices(choices_text, schools)
  var children = applicants
  child_index = index_children(children)
  priority_rows = read_priorities(priorities_text, schools, child_index, edit children)
  district = District { schools, children, child_index }
  Reading { district, school_rows, choice_rows, priority_rows }
}

fn read_schools(text: Str) -> (List<School>, Rows) {
  claim if succeeds { are_all_that_were_read(text, result.1) }
  claim if succeeds { lists_schools(result.1, result.0) }

  var schools = List<School>(), lines = Map<Text, Size>(), seen = no_rows()
  sheet.for_each_row(schools_file, text, ["school", "seats", "groups"], (line, cells) => {
    invariant schools.all_distinct(school => school.id)
    invariant every school in schools { lines.has(school.id) }
    invariant schools.size <= seen.size
    invariant if schools.size == seen.size {
      every at, row in seen { is_school_of(row, schools[at]) }
    }

    note_row(edit seen, cells)
    id = cells[0]
    if id.is_empty() { fail BadRow("the school is blank") }
    if lines.get(id) is some(first) { fail sheet.repeated_id(id, first) }
    lines[id] = line

    seats = sheet.parse_count(cells[1]) else fail BadRow("\"{cells[1]}\" isn't a number of seats")
    schools.push(School { id, seats, groups: parse_groups(cells[2]) })
  })

  prove schools.size == seen.size
  schools.sort_by(school => school.id[..])
  (schools, seen)
}

fn parse_groups(cell: Str) -> List<Text> {
  claim if succeeds { result.size > 0 and result[0] == sibling_name }

  var groups: List<Text> = [sibling_name]
  if cell.is_empty() { return groups }
  for part in cell.split(';') {
    name = unicode.trim(part)
    if name.is_empty() { fail BadRow("a group's name is blank") }

    if mentions_siblings(name) {
      fail BadRow(
        "leave out or rename \"{name}\": the guarantee's group is \"{sibling_name}\", "
          + "which every school has, and any other needs a name without that word"
      )
    }

    if groups.has(name) { fail BadRow("the group \"{name}\" is listed twice") }
    groups.push(name)
  }

  groups
}

// A group of the office's own called "Has siblings" would look like a guarantee, and not be one.
fn mentions_siblings(name: Str) -> Bool {
  var visible = ""
  for char in name.chars {
    if unicode.is_default_ignorable(char) { continue }

    // Going through the capital also catches a letter with two small forms, such as a dotless i.
    visible.push_char(unicode.lower_char(unicode.upper_char(char)))
  }

  visible.contains(sibling_name)
}

fn index_schools(schools: [School]) -> Index {
  claim every id, at in result { at < schools.size and schools[at].id == id }

  var index = Index()
  for at, school in schools { index[school.id] = at }
  index
}

fn find_school(index: Index, id: Str) -> Size {
  index.get(id) else fail BadRow("the school \"{id}\" isn't in {schools_file}")
}

fn index_children(children: [Child]) -> Index {
  proved require children.all_distinct(child => child.id)
  claim is_index_of(children, result)

  var index = Index()
  for at, child in children { index[child.id] = at }
  index
}

// Every file that names a child looks them up here.
pub fn find_child(index: Index, id: Str) -> Size {
  claim succeeds == index.has(id)
  claim if succeeds { index.get(id) == result }

  index.get(id) else fail BadRow(unknown_child_message(id))
}

pub fn unknown_child_message(id: Str) -> Text { "the child \"{id}\" isn't in {choices_file}" }

data ChoiceRow { rank: Size, school: Size, line: Size }

fn read_choices(text: Str, schools: [School]) -> (List<Child>, Rows) {
  claim if succeeds { are_all_that_were_read(text, result.1) }
  claim if succeeds { lists_children(result.1, schools, result.0) }
  claim if succeeds {
    every child in result.0 { has_no_groups(schools, child) }
  }

  school_index = index_schools(schools)
  var rows_by_child = Map<Text, List<ChoiceRow>>(), seen = no_rows()
  spec var kept = 0  // This falls behind `seen` for good if a row is refused.
  columns: [Str] = ["child", "rank", "school"]
  sheet.for_each_row(choices_file, text, columns, id_column: "child", (line, cells) => {
    invariant kept <= seen.size
    invariant if kept == seen.size { gathers(seen, schools, rows_by_child) }

    note_row(edit seen, cells)
    if cells[0].is_empty() { fail BadRow("the child is blank") }
    rank =
      sheet.parse_ordinal(cells[1]) else fail BadRow("\"{cells[1]}\" isn't a rank, such as 1 or 2")
    school = find_school(school_index, cells[2])
    rows_by_child.get_or_insert(cells[0], []).push(ChoiceRow { rank, school, line })
    spec kept += 1
  })

  // No row was refused, so every one has been gathered.
  prove kept == seen.size
  prove are_all_that_were_read(text, seen)
  prove gathers(seen, schools, rows_by_child)

  var children = List<Child>(), problems = List<Problem>()
  for id, unsorted in rows_by_child {
    invariant children.all_distinct(child => child.id)
    invariant every child in children { not _rest.has(child.id) }
    invariant every key, _ in rows_by_child {
      _rest.has(key) or any child in children { child.id == key }
    }

    invariant if problems.is_empty() {
      every child in children {
        has_ranking(seen, schools, child) and has_no_groups(schools, child)
      }
    }

    rows = unsorted.sorted_by(row => row.rank)
    if ranking_problem(id, rows, schools) is some(problem) { problems.push(problem) }
    choices = rows.map(row => Choice { school: row.school, group: schools[row.school].ungrouped() })
    children.push(Child { id, choices, ranked: rows.size })
  }

  if not problems.is_empty() {
    fail BadInput { problems: problems.sorted_by(each => each.line) }
  }

  children.sort_by(child => child.id[..])
  (children, seen)
}

// A child's rows, sorted by rank, have to count up from 1 and name different schools. A gap is
// refused because it usually means that a row was lost, or that the child's id is mistyped in one.
fn ranking_problem(child: Str, rows: [ChoiceRow], schools: [School]) -> Problem? {
  claim if result is none {
    every at, row in rows { row.rank == at + 1 }
  }

  claim if result is none { rows.all_distinct(row => row.school) }

  var seen = Set<Size>()
  for at, row in rows {
    message = if row.rank <= at {
      "\"{child}\" already has a choice {row.rank}, on line {rows[at - 1].line}"
    } else if row.rank > at + 1 {
      "\"{child}\" has a choice {row.rank} but no choice {at + 1}"
    } else if not seen.add(row.school) {
      "\"{child}\" ranks \"{schools[row.school].id}\" twice"
    } else {
      continue
    }

    return Problem { file: choices_file, line: row.line, message }
  }

  none
}

fn read_priorities(
  text: Str,
  schools: [School],
  child_index: Index,
  edit children: List<Child>,
) -> Rows {
  proved require schools.all_distinct(school => school.id), children.all_distinct(child => child.id)
  proved require every school in schools { school.groups.size > 0 }
  proved require every child in children { has_no_groups(schools, child) and has_valid_list(child) }
  proved require is_index_of(children, child_index)

  claim if succeeds { are_all_that_were_read(text, result) }
  claim if succeeds { keeps_rankings(old children, children) }
  claim if succeeds { names_are_known(result, schools, old children) }
  claim if succeeds {
    every child in children {
      has_priorities(result, schools, child) and is_ordered_by_family(child)
    }
  }

  school_index = index_schools(schools)
  var mistakes = PriorityMistakes {}, seen = no_rows()
  spec var kept = 0
  sheet.for_each_row(priorities_file, text, ["school", "child", "group"], (line, cells) => {
    invariant kept <= seen.size
    invariant keeps_rankings(old children, children)
    invariant every id, at in child_index { at < children.size and children[at].id == id }
    invariant if kept == seen.size { names_are_known(seen, schools, old children) }
    invariant if kept == seen.size {
      every child in children { has_priorities(seen, schools, child) }
    }

    invariant if mistakes.undecided.is_empty() {
      every child in children { is_ordered_by_family(child) }
    }

    spec (earlier, before) = (seen, children)
    note_row(edit seen, cells)
    school = find_school(school_index, cells[0])
    child = find_child(child_index, cells[1])
    group = schools[school].groups.find_where(name => name == cells[2])
      else fail mistakes.unknown_group(schools, school, cells[2])
    children[child].join_group(school, group)
    prove every at in 0..children.size {
      if kept == earlier.size { has_priorities(seen, schools, children[at]) }
    } by {
      after_priority_row(
        earlier,
        seen,
        schools,
        before[at],
        children[at],
        children[child].id,
        school,
        group,
      )
    }

    mistakes.note_if_undecided(children, child, line)
    spec kept += 1
  })

  prove kept == seen.size
  prove are_all_that_were_read(text, seen)
  mistakes.refuse_undecided(schools, children)
  seen
}

// A child's best group counts. Only a guarantee matters at a school that the family didn't rank.
fn Child.join_group(edit self, school: Size, group: Group) {
  proved require has_valid_list(self)
  claim keeps_ranking(old self, self) and joins(old self, self, school, group)

  if edit @choices.first_where(each => each.school == school) is some(choice) {
    choice.group = min(choice.group, group)
  } else if group == sibling_group {
    @choices.push(Choice { school, group })
  }
}

// What the messages about priorities.csv have to remember from one row to the next.
type PriorityMistakes {
  // The schools whose groups a message has listed.
  listed: Set<Size> = Set(),
  // The children with several unranked siblings' schools, and the line that gave the second.
  undecided: Map<Size, Size> = Map(),
}

// A school may have hundreds of groups, and one slip may be in every row, so they are listed once.
fn PriorityMistakes.unknown_group(edit self, schools: [School], at: Size, name: Str) -> BadRow {
  school = schools[at]
  message = "\"{school.id}\" has no group \"{name}\""
  BadRow(if @listed.add(at) { "{message}, only {school.groups.join("; ")}" } else { message })
}

fn PriorityMistakes.note_if_undecided(edit self, children: [Child], child: Size, line: Size) {
  unranked = children[child].choices.size - children[child].ranked
  if unranked > 1 and not @undecided.has(child) { @undecided[child] = line }
}

// Only the family can say which of two siblings' schools they prefer.
fn PriorityMistakes.refuse_undecided(self, schools: [School], children: [Child]) {
  if @undecided.is_empty() { return }
  fail BadInput {
    problems: @undecided.map((child, line) => undecided_problem(children[child], line, schools)),
  }
}

fn undecided_problem(child: Child, line: Size, schools: [School]) -> Problem {
  unranked = child.choices[child.ranked..].sorted_by(choice => choice.school)
  names = unranked.map(choice => "\"{schools[choice.school].id}\"").join(", ")
  message =
    "\"{child.id}\" has siblings at the unranked schools {names}: the family has to rank them"
  Problem { file: priorities_file, line, message }
}

// The district's data, checked and put in an order that doesn't depend on the order of its rows.
import unicode
import ./matching { Choice, Group, sibling_group }
import ./sheet { BadInput, BadRow, Problem }

pub const schools_file: Str = "schools.csv"
pub const choices_file: Str = "choices.csv"
pub const priorities_file: Str = "priorities.csv"

const sibling_name: Str = "sibling"

// Both lists are sorted by id, and a Choice's school is an index into `schools`.
pub data District { schools: List<School>, children: List<Child> }

// `groups` has the names of the priority groups, best first, beginning with the siblings.
pub data School { id: Text, seats: Size, groups: List<Text> }

// The family ranked the first `ranked` choices. Any others were added for a sibling guarantee.
pub data Child { id: Text, choices: List<Choice>, ranked: Size }

// The children who are in none of a school's groups come after all of them.
pub fn School.ungrouped(self) -> Group { @groups.size }

// Reads the texts of the three files, and fails with the problems of the first that has any.
pub fn read(schools_text: Str, choices_text: Str, priorities_text: Str) -> District {
  schools = read_schools(schools_text)
  var children = read_choices(choices_text, schools)
  read_priorities(priorities_text, schools, edit children)
  District { schools, children }
}

fn refusal(message: Str) -> BadRow { BadRow { message } }

fn read_schools(text: Str) -> List<School> {
  var schools = List<School>(), lines = Map<Text, Size>()
  sheet.for_each_row(schools_file, text, ["school", "seats", "groups"], (line, cells) => {
    id = cells[0]
    if id.is_empty() { fail refusal("the school is blank") }
    if lines.get(id) is some(first) { fail refusal("\"{id}\" is already on line {first}") }
    lines[id] = line

    seats = parse_count(cells[1]) else fail refusal("\"{cells[1]}\" isn't a number of seats")
    schools.push(School { id, seats, groups: parse_groups(cells[2]) })
  })

  schools.sort_by(school => school.id[..])
  schools
}

fn parse_count(cell: Str) -> Size? { Size.of(try cell.parse_digits(10)) }

fn parse_groups(cell: Str) -> List<Text> {
  var groups: List<Text> = [sibling_name]
  if cell.is_empty() { return groups }
  for part in cell.split(';') {
    name = unicode.trim(part)
    if name.is_empty() { fail refusal("a group's name is blank") }

    // A group of the office's own called "Siblings" would look like a guarantee, and not be one.
    if name.lower_ascii().trim_suffix("s") == sibling_name {
      fail refusal("leave out \"{name}\": the group \"{sibling_name}\" is first at every school")
    }

    if groups.has(name) { fail refusal("the group \"{name}\" is listed twice") }
    groups.push(name)
  }

  groups
}

fn index_schools(schools: [School]) -> Map<Text, Size> {
  var index = Map<Text, Size>()
  for at, school in schools { index[school.id] = at }
  index
}

fn find_school(index: Map<Text, Size>, id: Str) -> Size {
  index.get(id) else fail refusal("the school \"{id}\" isn't in {schools_file}")
}

data ChoiceRow { rank: Size, school: Size, line: Size }

fn read_choices(text: Str, schools: [School]) -> List<Child> {
  school_index = index_schools(schools)
  var rows_by_child = Map<Text, List<ChoiceRow>>()
  sheet.for_each_row(choices_file, text, ["child", "rank", "school"], (line, cells) => {
    if cells[0].is_empty() { fail refusal("the child is blank") }
    rank = parse_rank(cells[1]) else fail refusal("\"{cells[1]}\" isn't a rank, such as 1 or 2")
    school = find_school(school_index, cells[2])
    rows_by_child.get_or_insert(cells[0], []).push(ChoiceRow { rank, school, line })
  })

  var children = List<Child>(), problems = List<Problem>()
  for id, unsorted in rows_by_child {
    rows = unsorted.sorted_by(row => row.rank)
    if ranking_problem(id, rows, schools) is some(problem) { problems.push(problem) }
    choices = rows.map(row => Choice { school: row.school, group: schools[row.school].ungrouped() })
    children.push(Child { id, choices, ranked: rows.size })
  }

  if not problems.is_empty() {
    fail BadInput { problems: problems.sorted_by(each => each.line) }
  }

  children.sort_by(child => child.id[..])
  children
}

fn parse_rank(cell: Str) -> Size? {
  rank = try parse_count(cell)
  if rank > 0 { rank } else { none }
}

// A child's rows, sorted by rank, have to count up from 1 and name different schools. A gap is
// refused because it usually means that a row was lost, or that the child's id is mistyped in one.
fn ranking_problem(child: Str, rows: [ChoiceRow], schools: [School]) -> Problem? {
  var seen = Set<Size>()
  for at, row in rows {
    message = if row.rank <= at {
      "\"{child}\" already has a choice {row.rank}, on line {rows[at - 1].line}"
    } else if row.rank > at + 1 {
      "\"{child}\" has a choice {row.rank} but no choice {at + 1}"
    } else if not seen.add(row.school) {
      "\"{child}\" ranks \"{schools[row.school].id}\" twice"
    } else {
      continue
    }

    return Problem { file: choices_file, line: row.line, message }
  }

  none
}

fn read_priorities(text: Str, schools: [School], edit children: List<Child>) {
  school_index = index_schools(schools)
  var child_index = Map<Text, Size>()
  for at, child in children { child_index[child.id] = at }

  sheet.for_each_row(priorities_file, text, ["school", "child", "group"], (_, cells) => {
    school = find_school(school_index, cells[0])
    child = child_index.get(cells[1])
      else fail refusal("the child \"{cells[1]}\" isn't in {choices_file}")
    groups = schools[school].groups
    group = groups.find_where(name => name == cells[2])
      else fail refusal("\"{cells[0]}\" has no group \"{cells[2]}\", only {groups.join("; ")}")
    children[child].join_group(school, group)
  })

  // The added schools came in the order of the rows, which mustn't decide anything.
  for edit child in children {
    child.choices[child.ranked..].sort_by(choice => choice.school)
  }
}

// A child's best group counts. Only a guarantee matters at a school that the family didn't rank.
fn Child.join_group(edit self, school: Size, group: Group) {
  if edit @choices.first_where(each => each.school == school) is some(choice) {
    choice.group = min(choice.group, group)
  } else if group == sibling_group {
    @choices.push(Choice { school, group })
  }
}

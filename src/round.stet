// One round of the match: the district, and what each child brings to it from the last round.
import csv
import ./district { Child, District, School, find_child }
import ./sheet { BadInput, BadRow, Problem }
import ./twins { Families }

pub const withdrawn_file: Str = "withdrawn.csv"

// What a withdrawn child has in the column `choice` of a match's table.
pub const withdrawn_choice: Str = "withdrawn"

// Another column of withdrawn.csv might say "no", or name just one school.
const only_child_message: Str =
  "the only column has to be \"child\", because each row withdraws a child from every school"

// The schools and children are the district's, except that a withdrawn child's list is empty.
// `histories` has an item for each child.
pub type Round {
  pub readonly is_later: Bool,
  pub readonly schools: List<School>,
  pub readonly children: List<Child>,
  pub readonly histories: List<History>,
  pub readonly families: Families,
}
  claim @children.strictly_sorted((a, b) => a.id < b.id)
  claim every child in @children {
    every choice in child.choices { choice.school < @schools.size }
  }
  claim @histories.size == @children.size
    and every at, history in @histories { fits(@children[at], history) }
  claim has_whole_lottery(@histories)
  claim @is_later or every history in @histories { history == History {} }
  // A later round carries on from the last one, and is never a fresh draw of everybody.
  claim not @is_later or any history in @histories { history.drawn is not none }

pub data History {
  drawn: Size? = none,  // how many came before the child in the last round's lottery
  was: Text = "",  // the school in the last round's table, which a withdrawn child no longer holds
  held: Size? = none,  // the index of the school where the child holds a seat
  is_withdrawn: Bool = false,
}

// A withdrawn child applies nowhere, and a held seat is at a school on the child's list.
spec fn fits(child: Child, history: History) -> Bool {
  (not history.is_withdrawn or child.choices.size == 0) and may_hold(child, history)
}

spec fn may_hold(child: Child, history: History) -> Bool {
  if history.held is some(held) {
    not history.is_withdrawn and any choice in child.choices { choice.school == held }
  }
}

// The last round's positions count up from 0, with no gap or repeat.
pub spec fn has_whole_lottery(histories: [History]) -> Bool {
  has_no_repeat(histories) and every history in histories {
    if history.drawn is some(drawn) { drawn < histories.count(each => each.drawn is not none) }
  }
}

pub spec fn has_no_repeat(histories: [History]) -> Bool {
  every at, history in histories {
    every other_at, other in histories {
      history.drawn is none or other.drawn != history.drawn or other_at == at
    }
  }
}

pub fn first(take data: District, families: Families) -> Round {
  claim not result.is_later and result.schools == data.schools and result.children == data.children
  claim result.families == families

  (schools, children) = data.into_lists()
  histories = List.filled(children.size, History {})
  Round { is_later: false, schools, children, histories, families }
}

// Reads withdrawn.csv and the last round's table, and fails with the problems of the first that has
// any.
pub fn later(
  take data: District,
  withdrawn_text: Str,
  table_file: Str,
  table_text: Str,
  families: Families,
) -> Round {
  claim if succeeds {
    result.is_later
      and result.families == families
      and result.schools == data.schools
      and result.children.size == data.children.size
      and every at, child in result.children {
        child.id == data.children[at].id
          and (result.histories[at].is_withdrawn or child == data.children[at])
      }
  }

  withdrawn = read_withdrawn(data, withdrawn_text)
  histories = read_table(data, withdrawn, table_file, table_text)
  (schools, applicants) = data.into_lists()
  var children = applicants
  for at, history in histories {
    if history.is_withdrawn {
      children[at] = Child { id: children[at].id, choices: [], ranked: 0 }
    }
  }

  Round { is_later: true, schools, children, histories, families }
}

// Returns, for each child, whether withdrawn.csv lists them.
fn read_withdrawn(data: District, text: Str) -> List<Bool> {
  claim if succeeds { result.size == data.children.size }

  var withdrawn = List.filled(data.children.size, false)
  sheet.for_each_row(
    withdrawn_file,
    text,
    ["child"],
    id_column: "child",
    other_columns: :refuse(only_child_message),
    (_, cells) => { withdrawn[find_child(data.child_index, cells[0])] = true },
  )

  withdrawn
}

// Returns each child's history, from the table that the last round printed.
fn read_table(data: District, withdrawn: [Bool], file: Str, text: Str) -> List<History> {
  proved require withdrawn.size == data.children.size
  claim if succeeds { has_whole_lottery(result) }
  claim if succeeds {
    any history in result { history.drawn is not none }
  }

  claim if succeeds {
    result.size == data.children.size
      and every at, history in result { may_hold(data.children[at], history) }
  }

  var histories = withdrawn.map(is_withdrawn => History { is_withdrawn })
  var lines = Map<Size, Size>()  // The line that gave each position in the lottery.
  columns: [Str] = ["child", "school", "choice", "lottery"]
  sheet.for_each_row(file, text, columns, id_column: "child", (line, cells) => {
    invariant histories.size == data.children.size
    invariant every at, history in histories { may_hold(data.children[at], history) }
    invariant has_no_repeat(histories)
    invariant every history in histories {
      if history.drawn is some(kept) { lines.has(kept) }
    }

    invariant lines.size == histories.count(each => each.drawn is not none)

    (id, was) = (csv.unescape_formula(cells[0]), csv.unescape_formula(cells[1]))
    at = find_child(data.child_index, id)
    if histories[at].drawn is some(earlier) { fail sheet.repeated_id(id, lines[earlier]) }

    number = sheet.parse_ordinal(cells[3])
      else fail BadRow("\"{cells[3]}\" isn't a lottery number, such as 1 or 2")
    drawn: Size = number - 1
    if lines.get(drawn) is some(other) {
      fail BadRow("the lottery number {number} is already on line {other}")
    }

    is_withdrawn = withdrawn[at] or cells[2] == withdrawn_choice
    held: Size? = if is_withdrawn or was.is_empty() {
      none
    } else {
      find_held(data.schools, data.children[at], was)
    }

    lines[drawn] = line
    histories[at] = History { drawn, was, held, is_withdrawn }
  })

  if lines.is_empty() {
    message = "there is no child's row, so this isn't the last round's table"
    fail BadInput { problems: [Problem { file, line: 1, message }] }
  }

  check_numbers(file, lines)
  histories
}

fn find_held(schools: [School], child: Child, school: Str) -> Size {
  choice = child.choices.first_where(each => schools[each.school].id == school)
    else fail BadRow("\"{child.id}\" holds a seat at \"{school}\", which isn't on their list")

  choice.school
}

// No two rows have the same number, so if none is above the count of rows, none is missing.
fn check_numbers(file: Str, lines: Map<Size, Size>) {
  claim succeeds == every drawn, _ in lines { drawn < lines.size }

  var problems = List<Problem>()
  for drawn, line in lines {
    if drawn < lines.size { continue }
    message =
      "the lottery number {drawn + 1} is too high for a table of {lines.size.with_noun("row")}"
    problems.push(Problem { file, line, message })
  }

  if not problems.is_empty() { fail BadInput { problems } }
}

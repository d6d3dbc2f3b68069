// Reads twins.csv, which says whom the lottery numbers together.
import ./district { District, find_child }
import ./sheet { BadInput, BadRow, Problem }

pub const file: Str = "twins.csv"

// Each twin's family, by the child's id.
pub type Families = Map<Text, Text>

pub fn read(data: District, text: Str) -> Families {
  var families = Families(), lines = Map<Text, Size>()
  sheet.for_each_row(file, text, ["family", "child"], id_column: "child", (line, cells) => {
    (family, id) = (cells[0], cells[1])
    _ = find_child(data.child_index, id)
    if lines.get(id) is some(first) { fail sheet.repeated_id(id, first) }
    lines[id] = line

    if family.is_empty() { fail BadRow("the family is blank") }
    families[id] = family
  })

  check_sizes(families, lines)
  families
}

// A family with only one child is most likely another's name, mistyped.
fn check_sizes(families: Families, lines: Map<Text, Size>) {
  var sizes = Map<Text, Int>(), problems = List<Problem>()
  for _, family in families { sizes.increment(family) }
  for id, family in families {
    if sizes[family] > 1 { continue }
    message = "the family \"{family}\" has only one child"
    problems.push(Problem { file, line: lines[id], message })
  }

  if not problems.is_empty() { fail BadInput { problems } }
}

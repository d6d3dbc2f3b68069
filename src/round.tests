import ./fixtures { district_of, problems_in }

// `rows` are the last round's table below its header, and `withdrawn` is all of withdrawn.csv. Oak
// is on ben's list only for a sibling.
fn round_after(rows: Str, withdrawn: Str = "child\n") -> Round {
  data = district_of("Elm,1,\nOak,1,\n", "ann,1,Oak\nben,1,Elm\ncy,1,Elm\n", "Oak,ben,sibling\n")
  later(data, withdrawn, "last.csv", "child,school,choice,lottery\n{rows}", Families())
}

fn problems(rows: Str, withdrawn: Str = "child\n") -> List<Text> {
  problems_in(() => round_after(rows, withdrawn))
}

test "a child in the table keeps their number and holds their seat, and any other is late" {
  expect round_after("ben,Oak,unranked,1\nann,,,2\n").histories
    == [History { drawn: 1 }, History { drawn: 0, was: "Oak", held: 1 }, History {}]
}

test "the table needs a child's row, even if it's a withdrawn child's" {
  expect problems("")
    == ["last.csv:1: there is no child's row, so this isn't the last round's table"]
  expect round_after("cy,,withdrawn,1\n").histories
    == [History {}, History {}, History { drawn: 0, is_withdrawn: true }]
}

test "either file can withdraw a child, who then holds nothing and has no list" {
  found = round_after("ann,,withdrawn,1\nben,Elm,1,2\n", "child\nben\ncy\nben\n")
  expect found.children.all(child => child.choices.is_empty())
  expect found.histories == [
    History { drawn: 0, is_withdrawn: true },
    History { drawn: 1, was: "Elm", is_withdrawn: true },
    History { is_withdrawn: true },
  ]
}

// Every file of up to five pieces is tried, with the column `child` at each place between them.
test "withdrawn.csv is accepted only if every cell below `child` is a child who is then withdrawn" {
  pieces: List<Text> = ["", "ann", "no", ",", "\n"]
  var accepted = Set<List<Text>>()
  for number in 0..5.pow(5) {
    parts = List.filled_by(5, at => pieces[number / 5.pow(at) % 5])
    for at in 0..=parts.size {
      text = parts[..at].join("") + "child" + parts[at..].join("")
      found = round_after("ann,Oak,1,1\n", text) catch _ { continue }
      withdrawn = found.children.filter(child => child.choices.is_empty()).map(child => child.id)
      var cells = text.split_in(ascii_set(",\n")).map(cell => copy cell)
      cells.retain(cell => not cell.is_empty())
      cells.dedup()
      expect cells == ["child"] + withdrawn
      accepted.add(withdrawn)
    }
  }

  expect accepted.keys().sorted() == [[], ["ann"]]
}

test "a withdrawn.csv that has lost its header is told that `child` is missing" {
  expect round_after("ann,Oak,1,1\n", "ann\n") fails BadInput {
    problems: [
      Problem { file: "withdrawn.csv", line: 1, message: only_child_message },
      Problem { file: "withdrawn.csv", line: 1, message: `the column "child" is missing` },
    ],
  }
}

test "both files have to name children who applied" {
  expect problems("Ann,,,1\n") == [`last.csv:2: the child "Ann" isn't in choices.csv`]
  expect problems("zed,,withdrawn,1\n") == [`last.csv:2: the child "zed" isn't in choices.csv`]
  expect problems("", "child\nann\nBen\n")
    == [`withdrawn.csv:3: the child "Ben" isn't in choices.csv`]

  invisible = "the id has an invisible character, U+200B"
  expect problems("ann\u{200b},,,1\n") == ["last.csv:2: {invisible}"]
  expect problems("", "child\nann\u{200b}\n") == ["withdrawn.csv:2: {invisible}"]
}

test "a child can't be in the table twice" {
  expect problems("ann,,,1\nben,,,2\nann,,,{each(1, 3)}\n")
    == [`last.csv:4: "ann" is already on line 2`]
}

test "the lottery numbers have to count the rows" {
  expect problems("ann,,,1\nben,,,1\n") == ["last.csv:3: the lottery number 1 is already on line 2"]
  expect problems("ann,,,3\n,,,\nben,,,1\n")
    == ["last.csv:2: the lottery number 3 is too high for a table of 2 rows"]

  cell = each("", "0", "-1", "+1", "1.0", "x", "99999999999999999999")
  expect problems("ann,,,{cell}\n")
    == ["last.csv:2: \"{cell}\" isn't a lottery number, such as 1 or 2"]
}

test "three rows are accepted just if their numbers are 1, 2 and 3" {
  (a, b, c) = (each(0..5), each(0..5), each(0..5))
  expect problems("ann,,,{a}\nben,,withdrawn,{b}\ncy,Elm,1,{c}\n").is_empty()
    == ([a, b, c].sorted() == [1, 2, 3])
}

test "a school in the table has to be on the child's list, unless they have withdrawn" {
  school = each("Elm", "oak", "Closed")
  expect problems("ann,{school},1,1\n")
    == ["last.csv:2: \"ann\" holds a seat at \"{school}\", which isn't on their list"]
  expect round_after("ann,{school},1,1\n", "child\nann\n").histories[0].was == school
  expect round_after("ann,{school},withdrawn,1\n").histories[0].was == school
}

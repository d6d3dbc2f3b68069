// Tests the whole way from the rows of the files to what is printed, on generated districts.
import csv
import random
import ./letter
import ./model { Printed, Town }
import ./report

fn printed(town: Town, seed: Str, order: u32) -> Printed {
  files = model.shuffled_files(town, order)
  data = district.read(files.schools, files.choices, files.priorities).district catch e {
    return Printed { mistakes: e.problems.map(problem => problem.message).sorted() }
  }

  decided = decide(round.first(data), seed) catch e {
    return Printed { notes: report.refusal(round.first(data), e.shortfalls) }
  }

  Printed {
    table: report.places(decided),
    notes: report.summary(decided),
    letters: decided.placements.map(placement => {
      found = decided.find(placement.child.id) else panic("every child has a result")
      letter.write(decided, letter.grounds_for(decided), found)
    }),
    waiting: report.waiting_lists(decided),
  }
}

test "the order of the rows changes nothing" (town: Town, seed: Text, first: u32, second: u32) {
  expect printed(town, seed, first) == printed(town, seed, second)
}

test "all that is printed agrees with the model" (town: Town, seed: Text, order: u32) {
  expect printed(town, seed, order) == model.printed(town, seed)
}

test "crowded towns reach every kind of result, and agree with the model" {
  var all = ""
  for number in u32(0)..150 {
    town = model.crowded_town(number)
    expected = model.printed(town, "June {number}")
    expect printed(town, "June {number}", number) == expected
    all.add(
      expected.table + expected.notes + expected.letters.join("") + expected.mistakes.join("")
    )
  }

  // A change to the towns mustn't quietly leave one of these untried.
  kinds: List<Text> = [
    ",ash,4,",
    ",unranked,sibling,",
    ",3,twin,",
    ",oak,2,staff,",
    ",,,,12\n",
    "Note: ",
    "has to rank them",
    "3 seats short",
    "it has 2 and needs 3.",
    "needs 1.\n  ",  // A second school is short too.
    "has no seats to offer",
    "filled its 3 seats",
    "\"twin\" there.\n  So is the last child",
    "no priority group there.\n  So is the last child",
    "\"sibling\", which comes earlier",
    "\"staff\", which comes earlier",
  ]
  expect kinds.filter(kind => not all.contains(kind)) == []
}

// Returns each child's school, or none if there's no match. The schools are read with these digits
// before their names, which decide how they sort.
fn seats_if_renamed(town: Town, digits: [Int]) -> List<Text?>? {
  files = model.shuffled_files(town, 1)
  var texts: List<Text> = [files.schools, files.choices, files.priorities]
  for at, school in model.SchoolName.all {
    for edit text in texts {
      text = text.replace(school.name, "{digits[at]}{school.name}")
    }
  }

  data = district.read(texts[0], texts[1], texts[2]).district catch _ { return none }
  decided = decide(round.first(data), "spring") catch _ { return none }
  decided.placements.map(each => each.seat().map(seat => copy data.schools[seat.school].id[1..]))
}

test "renaming the schools changes no seat, nor whether there is a match" (number: u32) {
  town = model.crowded_town(number)
  var rng = random.new(number)
  digits = each([4, 3, 2, 1], rng.sample([1, 2, 3, 4], 4))
  expect seats_if_renamed(town, digits) == seats_if_renamed(town, [1, 2, 3, 4])
}

fn as_csv(rows: [List<Text>]) -> Text {
  var out = csv.Writer.for_programs(',')
  for row in rows { out.write_row(row) }
  out.take_text()
}

// The model's names are all plain words. Here the better group has the name that sorts later.
test "any sign in a name gets from the files to the match, and only a semicolon cuts a group" {
  for code in u8(33)..=254 {
    sign = Char(code)
    if sign.is_unsafe_to_print() or sign.is_space() { continue }
    name = "{sign}x{sign}y{sign}"
    id = name.replace("\u{ad}", "")  // A soft hyphen is invisible, so an id can't have one.
    (ann, ben, group) = (id, "'{id}", name.replace(";", ""))
    data = district.read(
      as_csv([["school", "seats", "groups"], [name, "1", "{group}2;{group}1"]]),
      as_csv([["child", "rank", "school"], [ann, "1", name], [ben, "1", name]]),
      as_csv([["school", "child", "group"], [name, ann, "{group}2"], [name, ben, "{group}1"]]),
    ).district
    expect data.schools[0].groups == ["sibling", "{group}2", "{group}1"]

    rows = csv.rows(report.places(decide(round.first(data), "spring")), ',')
    expect rows.all(row => row.all(cell => not cell.starts_with("=") and not cell.starts_with("@")))
    shown = rows[1..].map(row => row[..4].map(cell => csv.unescape_formula(cell)))
    expect shown.size == 2
    expect shown.has([ann, name, "1", "{group}2"]) and shown.has([ben, "", "", ""])
  }
}

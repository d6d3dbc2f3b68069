// Tests the whole way from the rows of the files to what is printed, on generated districts.
import csv
import random
import ./letter
import ./model { Past, Printed, Record, SchoolName, Town }
import ./report
import ./twins { Families }

// The table that the last round printed, and the ids in withdrawn.csv.
data After { table: Text, withdrawn: List<Text> = [] }

fn read_round(town: Town, order: u32, after: After?) -> Round {
  files = model.shuffled_files(town, order)
  data = district.read(files.schools, files.choices, files.priorities).district
  families = twins.read(data, files.twins)
  last = after else return round.first(data, families)
  var lines = last.table.lines(), withdrawn = copy last.withdrawn, rng = random.new(order)
  rng.shuffle(edit lines[1..])
  rng.shuffle(edit withdrawn)
  round.later(data, "child\n" + withdrawn.join("\n"), "last.csv", lines.join("\n"), families)
}

fn printed(town: Town, seed: Str, order: u32, after: After? = none) -> Printed {
  data = read_round(town, order, after) catch e {
    return Printed { mistakes: e.problems.map(problem => problem.message).sorted() }
  }

  decided = decide(data, seed) catch e {
    return Printed { notes: report.refusal(data, e.shortfalls) }
  }

  Printed {
    table: report.places(decided),
    notes: report.summary(decided),
    letters: decided.placements.map(placement => {
      found = decided.find(placement.child.id) else panic("every child has a result")
      letter.write(decided, letter.grounds_for(decided), found)
    }),
    waiting: report.waiting_lists(decided),
  }
}

test "the order of the rows changes nothing" (town: Town, seed: Text, first: u32, second: u32) {
  expect printed(town, seed, first) == printed(town, seed, second)
}

test "all that is printed agrees with the model" (town: Town, seed: Text, order: u32) {
  expect printed(town, seed, order) == model.printed(town, seed)
}

test "crowded towns reach every kind of result, and agree with the model" {
  var all = ""
  for number in u32(0)..150 {
    town = model.crowded_town(number)
    expected = model.printed(town, "June {number}")
    expect printed(town, "June {number}", number) == expected
    all.add(
      expected.table + expected.notes + expected.letters.join("") + expected.mistakes.join("")
    )
  }

  // A change to the towns mustn't quietly leave one of these untried.
  kinds: List<Text> = [
    ",ash,4,",
    ",unranked,sibling,",
    ",3,music,",
    ",oak,2,staff,",
    ",,,,12\n",
    "Note: ",
    "has to rank them",
    "3 seats short",
    "it has 2 and needs 3.",
    "needs 1.\n  ",  // A second school is short too.
    "has no seats to offer",
    "filled its 3 seats",
    "\"music\" there.\n  So is the last child",
    "no priority group there.\n  So is the last child",
    "\"sibling\", which comes earlier",
    "\"staff\", which comes earlier",
  ]
  expect kinds.filter(kind => not all.contains(kind)) == []
}

// Returns each child's school, or none if there's no match. The schools are read with these digits
// before their names, which decide how they sort.
fn seats_if_renamed(town: Town, digits: [Int]) -> List<Text?>? {
  files = model.shuffled_files(town, 1)
  var texts: List<Text> = [files.schools, files.choices, files.priorities]
  for at, school in SchoolName.all {
    for edit text in texts {
      text = text.replace(school.name, "{digits[at]}{school.name}")
    }
  }

  data = district.read(texts[0], texts[1], texts[2]).district catch _ { return none }
  decided = decide(round.first(data, Families()), "spring") catch _ { return none }
  decided.placements.map(each => each.seat().map(seat => copy data.schools[seat.school].id[1..]))
}

test "renaming the schools changes no seat, nor whether there is a match" (number: u32) {
  town = model.crowded_town(number)
  var rng = random.new(number)
  digits = each([4, 3, 2, 1], rng.sample([1, 2, 3, 4], 4))
  expect seats_if_renamed(town, digits) == seats_if_renamed(town, [1, 2, 3, 4])
}

fn as_csv(rows: [List<Text>]) -> Text {
  var out = csv.Writer.for_programs(',')
  for row in rows { out.write_row(row) }
  out.take_text()
}

// The model's names are all plain words. Here the better group has the name that sorts later.
test "any sign in a name gets from the files to the match, and only a semicolon cuts a group" {
  for code in u8(33)..=254 {
    sign = Char(code)
    if sign.is_unsafe_to_print() or sign.is_space() { continue }
    name = "{sign}x{sign}y{sign}"
    id = name.replace("\u{ad}", "")  // A soft hyphen is invisible, so an id can't have one.
    (ann, ben, group) = (id, "'{id}", name.replace(";", ""))
    data = district.read(
      as_csv([["school", "seats", "groups"], [name, "1", "{group}2;{group}1"]]),
      as_csv([["child", "rank", "school"], [ann, "1", name], [ben, "1", name]]),
      as_csv([["school", "child", "group"], [name, ann, "{group}2"], [name, ben, "{group}1"]]),
    ).district
    expect data.schools[0].groups == ["sibling", "{group}2", "{group}1"]

    rows = csv.rows(report.places(decide(round.first(data, Families()), "spring")), ',')
    expect rows.all(row => row.all(cell => not cell.starts_with("=") and not cell.starts_with("@")))
    shown = rows[1..].map(row => row[..4].map(cell => csv.unescape_formula(cell)))
    expect shown.size == 2
    expect shown.has([ann, name, "1", "{group}2"]) and shown.has([ben, "", "", ""])
  }
}

fn records_in(table: Str) -> List<Record> {
  table.lines()[1..].map(line => {
    cells = line.split(',').list()
    Record {
      id: cells[0],
      school: SchoolName.from_name(cells[1]),
      is_withdrawn: cells[2] == "withdrawn",
      number: cells[4].to_int() else panic("every row has a lottery number"),
    }
  })
}

// Some quotas change, some families change their lists, groups and twins, and up to two apply late.
// A held school stays on the list, though at any rank.
fn changed(town: Town, records: [Record], has_twins: Bool, edit rng: random.Rng) -> Town {
  other = model.crowded_town(u32(rng.below(1_000_000)), has_twins)
  var seats = town.seats, applicants = town.applicants
  for edit count in seats {
    if rng.below(4) == 0 { count = rng.below(5) }
  }

  for child in 0..applicants.size {
    if rng.below(5) > 0 { continue }
    applicant = other.applicants[child % other.applicants.size]
    var wishes = applicant.wishes
    if records.first_where(each => each.id == "c{child}") is some(record)
        and record.school is some(held) {
      wishes.insert(rng.below(wishes.size + 1), held)
    }

    applicants[child] = model.Applicant { ..applicant, wishes }
  }

  applicants.extend(other.applicants.last_items(min(rng.below(3), 12 - applicants.size)))
  Town { seats, applicants }
}

fn applicant_of(town: Town, id: Str) -> read model.Applicant {
  town.applicants[id[1..].to_int() else panic("an id is c and a number")]
}

// What no later round may do to a family, checked on the tables alone and without the model.
fn expect_no_harm(town: Town, after: After, table: Str) {
  for was in records_in(after.table) {
    now = records_in(table).first_where(each => each.id == was.id) else panic("a child was lost")
    expect now.number == was.number
    expect now.is_withdrawn == (was.is_withdrawn or after.withdrawn.has(was.id))
    if now.is_withdrawn or was.school is none or now.school == was.school { continue }

    wishes = applicant_of(town, was.id).wishes
    better = wishes.first_where(school => school == now.school or school == was.school)
    expect better is some(school) and school == now.school
  }
}

// A child's place in the lottery, as their family could check it. `family` is the child's own id
// if they have no twin, and `was` is their number in the last round.
data Numbered { family: Text, ticket: Text, number: Int, was: Int? }

fn numbered_in(town: Town, seed: Str, last: [Record], table: Str) -> List<Numbered> {
  records_in(table).map(record => Numbered {
    family: applicant_of(town, record.id).family?.name else record.id,
    ticket: lottery.ticket(seed, record.id),
    number: record.number,
    was: last.first_where(each => each.id == record.id)?.number,
  })
}

fn are_consecutive(children: [Numbered]) -> Bool {
  children.all(child => {
    twins = children.filter(each => each.family == child.family)
    twins.all(twin => twin.number - child.number < twins.size)
  })
}

fn follow_lowest_tickets(children: [Numbered]) -> Bool {
  lowest = children.sorted_by(child => child.number).map(child => {
    twins = children.filter(each => each.family == child.family)
    twins.sorted_by(twin => twin.ticket[..])[0].ticket
  })

  lowest.is_sorted()
}

// A sentence that isn't known here counts as untrue, so a new one has to be given its meaning.
fn is_borne_out(sentence: Str, children: [Numbered]) -> Bool {
  new = children.filter(child => child.was is none)
  kept = children.size - new.size
  last_family = children.first_where(child => child.was == kept)?.family
  match sentence {
    "Twins are numbered together, at the place of their lowest ticket" =>
      are_consecutive(children) and follow_lowest_tickets(new)
    "A twin's number from the last round can't change" =>
      children.all(child => child.was is none or child.was == child.number)
    "If it was the last number, a new twin comes straight after it" => {
      joined = new.filter(child => child.family == last_family)
      joined.all(child => child.number <= kept + joined.size)
    }
    "Otherwise only twins who are new in this round are numbered together, at the place of their lowest ticket" => {
      others = new.filter(child => child.family != last_family)
      are_consecutive(others) and follow_lowest_tickets(others)
    }
    else => false
  }
}

// Checks all that the letters say below a ticket against the table, without the model.
fn expect_true_of_twins(town: Town, seed: Str, last: [Record], found: Printed) {
  var sentences = Set<Text>()
  for text in found.letters {
    (_, some(rest)) = text.cut_text("SHA-256") else continue
    for line in rest.lines()[2..] {
      for sentence in line.trim_suffix(".").split_text(". ") { sentences.add(sentence) }
    }
  }

  children = numbered_in(town, seed, last, found.table)
  expect sentences.keys().filter(sentence => not is_borne_out(sentence, children)) == []
}

// Tries a first round and five more, each with its own seed, and returns all that the later ones
// printed. After one that is refused, the next starts from the last match again.
fn play_season(number: u32, has_twins: Bool = false) -> Text {
  var town = model.crowded_town(number, has_twins), rng = random.new(number), all = ""
  first = printed(town, "June", number)
  if first.table.is_empty() { return "" }
  expect_true_of_twins(town, "June", [], first)

  var table = first.table
  for week in 0..5 {
    records = records_in(table)
    next = changed(town, records, has_twins, edit rng)
    withdrawn = List.filled_by(rng.below(3), _ => "c{rng.below(next.applicants.size)}")
    after = After { table, withdrawn }
    found = printed(next, "week {week}", number, after)
    expect found == model.printed(next, "week {week}", Past { records, withdrawn })
    all.add(found.table + found.notes + found.letters.join("") + found.waiting)
    if found.table.is_empty() { continue }

    expect_no_harm(next, after, found.table)
    expect_true_of_twins(next, "week {week}", records, found)

    // If nothing changes, nobody moves, whatever the seed.
    again = printed(next, "again", number, After { table: found.table })
    expect records_in(again.table) == records_in(found.table) and again.waiting == found.waiting
    town = next
    table = found.table
  }

  all
}

test "later rounds agree with the model, take nothing away, and settle" (number: u32) {
  _ = play_season(number)
}

test "seasons reach every kind of result" {
  all = List.filled_by(100, number => play_season(u32(number))).join("")
  kinds: List<Text> = [
    ",,withdrawn,,3,oak\n",
    ",,withdrawn,,12,\n",
    ",yew,unranked,sibling,",
    "held seats and sibling guarantees",
    "2 seats short",
    "Note: ",
    "keeps this seat",
    "so it is guaranteed",
    "no seats to offer.\n  Your child is number 3 on",
    "\"music\" there.\n  Your child is number 2 on",
    "Late applicants",
  ]
  expect kinds.filter(kind => not all.contains(kind)) == []
}

test "towns with twins agree with the model, whatever the order of the rows and the families' names" (
  number: u32,
  order: u32,
) {
  town = model.crowded_town(number, has_twins: true)
  expect printed(town, "June", order) == model.printed(town, "June")
}

test "seasons with twins agree with the model, take nothing away, and settle" (number: u32) {
  _ = play_season(number, has_twins: true)
}

test "any twins among two kept and three late children agree with the model" {
  applicant = model.Applicant { wishes: [:ash], groups: [] }
  table = printed(Town { seats: [3; 4], applicants: [applicant, applicant] }, "June", 1).table
  for number in 0..3.pow(5) {
    applicants = List.filled_by(5, child => {
      model.Applicant {
        ..applicant,
        family: model.FamilyName.all.get(1 + number / 3.pow(child) % 3),
      }
    })

    town = Town { seats: [3; 4], applicants }
    (records, found) = (records_in(table), printed(town, "July", 1, After { table }))
    expect found == model.printed(town, "July", Past { records, withdrawn: [] })
    expect_true_of_twins(town, "July", records, found)
  }
}

// A ' is also added inside a cell, after a comma or a semicolon, and a name may have its own.
test "any name gets from one round's table into the next" {
  signs: List<Text> = ["", "'", "=", "-", "+", "@", ",", ";", "\"", " ", "1", "x", "\u{ff1d}"]
  var names = Set<Text>()
  for a in signs {
    for b in signs {
      for c in signs {
        names.extend([copy "{a}{b}{c}".trim(), copy "{a}{b}{c}=x".trim()])
      }
    }
  }

  ids = names.keys().filter(name => not name.is_empty()) + ["withdrawn"]
  data = district.read(
    as_csv([["school", "seats", "groups"]]) + as_csv(ids.map(id => [id, "1", ""])),
    as_csv([["child", "rank", "school"]]) + as_csv(ids.map(id => [id, "1", id])),
    "school,child,group\n",
  ).district

  var decided = decide(round.first(data, Families()), "spring")
  for _ in 0..2 {
    next = round.later(data, "child\n", "last.csv", report.places(decided), Families())
    for at, placement in decided.placements {
      expect next.histories[at]
        == History { drawn: placement.drawn, was: placement.child.id, held: at }
    }

    decided = decide(next, "summer")
  }
}

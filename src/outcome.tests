// Tests the whole way from the rows of the files to what is printed, on generated districts.
import random
import ./letter
import ./report

type SchoolName = ash | elm | oak | yew
type GroupName = sibling | staff | near

// `groups` may repeat a school, or name one that isn't in `wishes`.
data Family { wishes: List<SchoolName>, groups: List<(SchoolName, GroupName)> }
  where wishes.size > 0, groups.size <= 3

type Seats = Int where 0 <= it <= 4
data Town { seats: [Seats; 4], families: List<Family> } where families.size <= 12

fn ranked(family: Family) -> List<SchoolName> {
  var list = List<SchoolName>()
  for school in family.wishes { list.push_unique(school) }
  list
}

fn read_shuffled(town: Town, shuffle_seed: u32) -> District {
  var schools = SchoolName.all.map(each => "{each.name},{town.seats[Int(each)]},staff;near")
  var choices = List<Text>(), priorities = List<Text>()
  for child, family in town.families {
    for at, school in ranked(family) { choices.push("c{child},{at + 1},{school.name}") }
    for (school, group) in family.groups { priorities.push("{school.name},c{child},{group.name}") }
  }

  var rng = random.new(shuffle_seed)
  rng.shuffle(edit schools)
  rng.shuffle(edit choices)
  rng.shuffle(edit priorities)
  district.read(
    "school,seats,groups\n" + schools.join("\n"),
    "child,rank,school\n" + choices.join("\n"),
    "school,child,group\n" + priorities.join("\n"),
  )
}

fn all_output(data: District, seed: Str) -> Text {
  decided = decide(data, seed) catch e { return report.refusal(data.schools, e.shortfalls) }
  letters = decided.placements.map(placement => letter.write(decided, placement))
  report.places(decided) + report.summary(decided) + letters.join("")
}

test "the order of the rows changes nothing" (town: Town, seed: Text, first: u32, second: u32) {
  expect all_output(read_shuffled(town, first), seed)
    == all_output(read_shuffled(town, second), seed)
}

// The model follows the spec's words: it works in rounds, and treats siblings as any other group.
fn model_list(family: Family) -> List<SchoolName> {
  var list = ranked(family)
  for school in SchoolName.all {
    if family.groups.has((school, :sibling)) { list.push_unique(school) }
  }

  list
}

fn model_group(family: Family, school: SchoolName) -> Int {
  GroupName.all.find_where(group => family.groups.has((school, group))) else 3
}

// Returns each child's school, or none if a guarantee is broken.
fn model_match(town: Town, seed: Str) -> List<Text>? {
  var remaining = town.families.map(model_list), has_moved = true
  while has_moved {
    has_moved = false
    for school in SchoolName.all {
      var applicants = List<(Int, Text, Size)>()
      for child, family in town.families {
        if remaining[child].first() != school { continue }
        applicants.push((model_group(family, school), lottery.ticket(seed, "c{child}"), child))
      }

      for position, applicant in applicants.sorted() {
        if position < town.seats[Int(school)] { continue }
        if applicant.0 == 0 { return none }
        _ = remaining[applicant.2].remove(0)
        has_moved = true
      }
    }
  }

  remaining.map(list => if list.first() is some(school) { "{school.name}" } else { "" })
}

test "the printed match, and each letter, agree with the model" (
  town: Town,
  seed: Text,
  order: u32,
) {
  model = model_match(town, seed)
  decided = decide(read_shuffled(town, order), seed) catch _ {
    expect model is none
    return
  }

  schools = model else panic("a match was issued that breaks a guarantee")
  rows = report.places(decided).lines()
  expect rows.size == schools.size + 1
  for child, school in schools {
    expect rows.any(row => row.starts_with("c{child},{school},"))
    text = letter.write(decided, decided.find("c{child}") else panic("every child has a result"))
    expect text.contains(if school == "" { "no seat at any school" } else { "a seat at {school}." })
    list = model_list(town.families[child])
    missed = list.find_where(each => each.name == school) else list.size
    for at, each in list {
      expect text.contains("{each.name}: no seat.") == (at < missed)
    }
  }
}

// A slow, plain model of the whole program, for generated towns. It follows the words of SPEC.md
// and README.md, and calls none of the program's code.
import codec
import random
import sha256

pub type SchoolName = ash | elm | oak | yew
pub type GroupName = sibling | staff | near | music
pub type FamilyName = kim | lee | roy

// `groups` may repeat a school, or name one that isn't in `wishes`. Children who share a family
// are twins.
pub data Applicant {
  wishes: List<SchoolName>,
  groups: List<(SchoolName, GroupName)>,
  family: FamilyName? = none,
} where wishes.size > 0, groups.size <= 3

pub type Seats = Int where 0 <= it <= 4
pub data Town { seats: [Seats; 4], applicants: List<Applicant> } where applicants.size <= 12

// A row of a match's table, as far as the next round needs it.
pub data Record { id: Text, school: SchoolName?, is_withdrawn: Bool, number: Int }

// What a later round is given besides the town: the last table, and the ids in withdrawn.csv.
pub data Past { records: List<Record>, withdrawn: List<Text> }

// The texts of the four files.
pub data Files { schools: Text, choices: Text, priorities: Text, twins: Text }

// What the commands should print. A shortfall has only `notes`. Files that are refused
// have only `mistakes`, which are sorted and lack their lines, since those follow the order of the
// rows.
pub data Printed {
  table: Text = "",
  notes: Text = "",
  letters: List<Text> = [],
  waiting: Text = "",
  mistakes: List<Text> = [],
}

// The first and last codes of each range that Unicode calls default ignorable.
pub const invisible_ranges: List<(u32, u32)> = [
  (0xad, 0xad),
  (0x34f, 0x34f),
  (0x61c, 0x61c),
  (0x115f, 0x1160),
  (0x17b4, 0x17b5),
  (0x180b, 0x180f),
  (0x200b, 0x200f),
  (0x202a, 0x202e),
  (0x2060, 0x206f),
  (0x3164, 0x3164),
  (0xfe00, 0xfe0f),
  (0xfeff, 0xfeff),
  (0xffa0, 0xffa0),
  (0xfff0, 0xfff8),
  (0x1bca0, 0x1bca3),
  (0x1d173, 0x1d17a),
  (0xe0000, 0xe0fff),
]

pub fn is_invisible(code: u32) -> Bool {
  invisible_ranges.any(((first, last)) => first <= code <= last)
}

// The schools differ in their groups, so that a name from the wrong school's list shows.
fn own_groups(school: SchoolName) -> List<GroupName> {
  match school {
    :ash => [:staff, :near, :music]
    :elm => [:music, :staff]
    :oak => [:near, :music, :staff]
    :yew => []
  }
}

fn groups_at(school: SchoolName) -> List<GroupName> { [GroupName.sibling] + own_groups(school) }

fn ranked(applicant: Applicant) -> List<SchoolName> {
  var list = List<SchoolName>()
  for school in applicant.wishes { list.push_unique(school) }
  list
}

// Generated towns are mostly small and quiet. In this one, long lists compete for a few seats.
pub fn crowded_town(number: u32, has_twins: Bool = false) -> Town {
  var rng = random.new(number), applicants = List<Applicant>()
  for _ in 0..rng.between(6, 12) {
    wishes = rng.sample(SchoolName.all, rng.between(1, 4))
    groups =
      List.filled_by(rng.below(4), _ => (SchoolName.all[rng.below(4)], GroupName.all[rng.below(4)]))
    family: FamilyName? = if has_twins { FamilyName.all.get(rng.below(5)) } else { none }
    applicants.push(Applicant { wishes, groups, family })
  }

  Town { seats: [rng.below(4), rng.below(4), rng.below(4), rng.below(4)], applicants }
}

fn is_twin(town: Town, applicant: Applicant) -> Bool {
  applicant.family is not none
    and town.applicants.count(other => other.family == applicant.family) > 1
}

// `order` also decides what each family of twins is called.
pub fn shuffled_files(town: Town, order: u32) -> Files {
  var schools = SchoolName.all.map(school => {
    groups = own_groups(school).map(group => "{group.name}").join(";")
    "{school.name},{town.seats[Int(school)]},{groups}"
  })

  var choices = List<Text>(), priorities = List<Text>()
  for child, applicant in town.applicants {
    for at, school in ranked(applicant) { choices.push("c{child},{at + 1},{school.name}") }
    for (school, group) in applicant.groups {
      if groups_at(school).has(group) { priorities.push("{school.name},c{child},{group.name}") }
    }
  }

  var rng = random.new(order)
  rng.shuffle(edit schools)
  rng.shuffle(edit choices)
  rng.shuffle(edit priorities)

  var twins = List<Text>()
  names = rng.sample([1, 2, 3, 4, 5], 3)
  for child, applicant in town.applicants {
    if applicant.family is some(family) and is_twin(town, applicant) {
      twins.push("c{names[Int(family)]},c{child}")
    }
  }

  rng.shuffle(edit twins)
  Files {
    schools: "school,seats,groups\n" + schools.join("\n"),
    choices: "child,rank,school\n" + choices.join("\n"),
    priorities: "school,child,group\n" + priorities.join("\n"),
    twins: "family,child\n" + twins.join("\n"),
  }
}

// `trying` is the index in `list` of the school that the child is applying to.
data Pupil {
  id: Text,
  applicant: Applicant,
  list: List<SchoolName>,
  number: Int,
  record: Record?,
  is_withdrawn: Bool,
  trying: Int = 0,
}

fn ticket(seed: Str, id: Str) -> Text { codec.hex(sha256.sha256(concat([seed, ":", id]))) }

// Calls the children up in the order that they would have had. Each brings their twins along, once
// all of the last round's numbers have been given out.
fn lottery_order(town: Town, seed: Str, past: Past, ids: [Text]) -> List<Text> {
  late = ids.filter(id => past.records.all(record => record.id != id))
  apart = past.records.sorted_by(record => record.number).map(record => record.id)
    + late.sorted_by(id => ticket(seed, id))
  var families = Map<Text, FamilyName>(), called = List<Text>()
  for child, applicant in town.applicants {
    if applicant.family is some(family) { families[ids[child]] = family }
  }

  for id in apart {
    called.push_unique(id)
    if called.size < past.records.size or not families.has(id) { continue }
    for other in apart {
      if families.get(other) == families.get(id) { called.push_unique(other) }
    }
  }

  called
}

fn enroll(town: Town, seed: Str, past: Past) -> List<Pupil> {
  ids = List.filled_by(town.applicants.size, child => "c{child}")
  order = lottery_order(town, seed, past, ids)
  var pupils = List<Pupil>()
  for child, applicant in town.applicants {
    var list = ranked(applicant)
    for school in SchoolName.all {
      if applicant.groups.has((school, :sibling)) { list.push_unique(school) }
    }

    id = ids[child]
    record = past.records.first_where(each => each.id == id)
    number = 1 + (order.find(id) else panic("every child is called"))
    is_withdrawn = past.withdrawn.has(id) or (record?.is_withdrawn else false)
    pupils.push(Pupil { id, applicant, list, number, record, is_withdrawn })
  }

  pupils.sorted_by(pupil => pupil.id[..])
}

fn Pupil.group(self, school: SchoolName) -> GroupName? {
  groups_at(school).first_where(group => @applicant.groups.has((school, group)))
}

fn Pupil.holds(self, school: SchoolName) -> Bool { @record is some(last) and last.school == school }

fn Pupil.priority(self, school: SchoolName) -> (Int, Int) {
  (groups_at(school).find_where(group => @group(school) == group) else 99, @number)
}

// Returns the children who are at the school, with the highest priority first.
fn roll(pupils: [Pupil], school: SchoolName) -> List<Pupil> {
  applicants =
    pupils.filter(pupil => not pupil.is_withdrawn and pupil.list.get(pupil.trying) == school)
  applicants.sorted_by(pupil => pupil.priority(school))
}

// Plays rounds until nobody moves. A sibling or a holder stays even if there is no seat, and the
// others share what is left.
fn settle(town: Town, edit pupils: List<Pupil>) {
  loop {
    var turned_away = List<Text>()
    for school in SchoolName.all {
      applicants = roll(pupils, school)
      others = applicants.filter(
        each => each.group(school) != GroupName.sibling and not each.holds(school)
      )
      left = town.seats[Int(school)] - (applicants.size - others.size)
      for position, pupil in others {
        if position >= left { turned_away.push(pupil.id) }
      }
    }

    if turned_away.is_empty() { return }
    for edit pupil in pupils {
      if turned_away.has(pupil.id) { pupil.trying += 1 }
    }
  }
}

fn seats_text(count: Int) -> Text {
  if count == 1 { "1 seat" } else { "{count} seats" }
}

fn shortfalls(town: Town, pupils: [Pupil]) -> Text {
  var text = ""
  for school in SchoolName.all {
    (has, needs) = (town.seats[Int(school)], roll(pupils, school).size)
    if needs > has {
      text.add("\n  {school.name} is {seats_text(needs - has)} short: ")
      text.add("it has {has} and needs {needs}.")
    }
  }

  text
}

fn match_table(pupils: [Pupil], is_later: Bool) -> Text {
  var text = "child,school,choice,group,lottery{if is_later { ",was" } else { "" }}\n"
  for pupil in pupils {
    was = if pupil.record is some(last) { last.school?.name else "" } else { "" }
    text.add(if is_later { "{row(pupil)},{was}\n" } else { "{row(pupil)}\n" })
  }

  text
}

fn row(pupil: Pupil) -> Text {
  if pupil.is_withdrawn { return "{pupil.id},,withdrawn,,{pupil.number}" }
  school = pupil.list.get(pupil.trying) else return "{pupil.id},,,,{pupil.number}"
  choice = ranked(pupil.applicant).find(school).map(at => "{at + 1}") else "unranked"
  "{pupil.id},{school.name},{choice},{pupil.group(school)?.name else ""},{pupil.number}"
}

// Returns the children who prefer the school to their result, with the highest priority first.
fn queue(pupils: [Pupil], school: SchoolName) -> List<Pupil> {
  waiting = pupils.filter(pupil => pupil.list[..pupil.trying].has(school))
  waiting.sorted_by(pupil => pupil.priority(school))
}

fn waiting_table(pupils: [Pupil]) -> Text {
  var text = "school,position,child,group,lottery\n"
  for school in SchoolName.all {
    for at, pupil in queue(pupils, school) {
      group = pupil.group(school)?.name else ""
      text.add("{school.name},{at + 1},{pupil.id},{group},{pupil.number}\n")
    }
  }

  text
}

fn summary(town: Town, pupils: [Pupil]) -> Text {
  placed = SchoolName.all.sum(school => roll(pupils, school).size)
  staying = pupils.filter(pupil => not pupil.is_withdrawn)
  var text =
    "Placed {placed} of {staying.size} {if staying.size == 1 { "child" } else { "children" }}."
  for school in SchoolName.all {
    seats = town.seats[Int(school)]
    siblings = staying.count(pupil => pupil.applicant.groups.has((school, :sibling)))
    if siblings > seats {
      text.add("\nNote: {school.name} has {siblings} sibling guarantee")
      text.add("{if siblings == 1 { "" } else { "s" }} for {seats_text(seats)}, ")
      text.add("and relies on children getting a school that they prefer.")
    }
  }

  text
}

fn group_text(group: GroupName?) -> Text {
  group.map(each => "the group \"{each.name}\"") else "no priority group"
}

fn verdict(town: Town, pupils: [Pupil], pupil: Pupil, at: Int, is_later: Bool) -> Text {
  school = pupil.list[at]
  group = pupil.group(school)
  own_group = "\n  Your child is in {group_text(group)} there."
  if at > pupil.trying { return "not needed." }
  if at == pupil.trying and pupil.holds(school) {
    return "seat offered.\n  Your child keeps this seat from the last round."
  }

  if at == pupil.trying and group == GroupName.sibling {
    return "seat offered.\n  A sibling is enrolled there, so it is guaranteed."
  }

  if at == pupil.trying { return "seat offered.{own_group}" }

  seats = town.seats[Int(school)]
  if is_later {
    ahead =
      queue(pupils, school).find(pupil) else panic("a child waits for each school they missed")
    why = if seats == 0 {
      "The school has no seats to offer."
    } else {
      "Its seats went to children who held them or have higher priority.{own_group}"
    }

    return "no seat.\n  {why}\n  Your child is number {ahead + 1} on its waiting list."
  }

  if seats == 0 { return "no seat.\n  The school has no seats to offer." }

  last = roll(pupils, school)[seats - 1]
  cutoff = if last.group(school) == group {
    "So is the last child admitted, whose lottery number is {last.number}."
  } else {
    "The last child admitted is in {group_text(last.group(school))}, which comes earlier."
  }

  "no seat.\n  The school filled its {seats_text(seats)} with children of higher priority."
    + "{own_group}\n  {cutoff}"
}

fn letter(town: Town, seed: Str, pupils: [Pupil], pupil: Pupil, is_later: Bool) -> Text {
  if pupil.is_withdrawn { return "Result for {pupil.id}: withdrawn.\n" }
  seat = pupil.list.get(pupil.trying).map(school => "a seat at {school.name}")
  var text = "Result for {pupil.id}: {seat else "no seat at any school that you ranked"}.\n\n"
  for at, school in pupil.list {
    label = if pupil.applicant.wishes.has(school) {
      "Choice {at + 1}"
    } else {
      "Added for a sibling"
    }

    text.add("{label}, {school.name}: {verdict(town, pupils, pupil, at, is_later)}\n")
  }

  text.add("\nYour child's lottery number is {pupil.number} of {pupils.size}. ")
  text.add("Within a group, lower numbers go first.\n")
  if pupil.record is not none { return text + "It is kept from the last round.\n" }
  text.add(
    if is_later {
      "Late applicants come last, in the order of their tickets. "
    } else {
      "The numbers follow the order of the tickets. "
    }
  )
  text.add("Yours is the SHA-256 of \"{seed}:{pupil.id}\":\n  {ticket(seed, pupil.id)}\n")
  if not town.applicants.any(applicant => is_twin(town, applicant)) { return text }
  if is_later {
    text.add("A twin's number from the last round can't change. If it was the last number, ")
    text.add("a new twin comes straight after it.\nOtherwise only twins who are new in this round ")
    text.add("are numbered together, at the place of their lowest ticket.\n")
  } else {
    text.add("Twins are numbered together, at the place of their lowest ticket.\n")
  }

  text
}

fn mistakes_in(town: Town) -> List<Text> {
  var found = List<Text>()
  for child, applicant in town.applicants {
    unranked = SchoolName.all.filter(school => {
      applicant.groups.has((school, :sibling)) and not applicant.wishes.has(school)
    })

    if unranked.size < 2 { continue }
    names = unranked.map(school => "\"{school.name}\"").join(", ")
    found.push(
      "\"c{child}\" has siblings at the unranked schools {names}: the family has to rank them"
    )
  }

  found.sorted()
}

pub fn printed(town: Town, seed: Str, past: Past? = none) -> Printed {
  mistakes = mistakes_in(town)
  if not mistakes.is_empty() { return Printed { mistakes } }

  is_later = past is not none
  var pupils = enroll(town, seed, past else Past { records: [], withdrawn: [] })
  settle(town, edit pupils)
  short = shortfalls(town, pupils)
  if not short.is_empty() {
    held = if is_later { "held seats and " } else { "" }
    return Printed {
      notes: "No match is issued, because the quotas can't cover the {held}sibling guarantees.{short}",
    }
  }

  Printed {
    table: match_table(pupils, is_later),
    notes: summary(town, pupils),
    letters: pupils.map(pupil => letter(town, seed, pupils, pupil, is_later)),
    waiting: waiting_table(pupils),
  }
}

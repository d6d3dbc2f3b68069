// Explains one child's result to their family. All that it says of anybody else is
// the group and the lottery number at which a school filled up.
import ./district { School, sibling_group }
import ./lottery { lottery_number }
import ./matching { Choice, Group, Intake }
import ./outcome { Outcome, Placement }
import ./waitlist { Waiting }

const no_seats: Str = "The school has no seats to offer."

// How a letter explains a number that was drawn in this round.
data DrawRules { order: Text, twins: Text }

const first_round_rules = DrawRules {
  order: "The numbers follow the order of the tickets.",
  twins: "Twins are numbered together, at the place of their lowest ticket.",
}

const later_round_rules = DrawRules {
  order: "Late applicants come last, in the order of their tickets.",
  twins: "A twin's number from the last round can't change. "
    + "If it was the last number, a new twin comes straight after it.\n"
    + "Otherwise only twins who are new in this round are numbered together, "
    + "at the place of their lowest ticket.",
}

// What letters give for a school that was missed: a first round's cutoff, or in a later round, the
// child's place on its waiting list. This is worked out once for all of them.
pub type Grounds = cutoffs | waiting_lists(List<List<Waiting>>)

pub fn grounds_for(decided: Outcome) -> Grounds {
  if decided.is_later { :waiting_lists(waitlist.lists(decided)) } else { :cutoffs }
}

pub fn write(decided: Outcome, grounds: Grounds, placement: Placement) -> Text {
  child = placement.child
  if placement.history.is_withdrawn { return "Result for {child.id}: withdrawn.\n" }

  var lines: List<Text> = [headline(decided.schools, placement), ""]
  for rank, choice in child.choices {
    school = decided.schools[choice.school]
    label = if rank < child.ranked { "Choice {rank + 1}" } else { "Added for a sibling" }
    if rank < placement.rank {
      lines.push("{label}, {school.id}: no seat.")
      reasons = match grounds {
        :cutoffs => why_not(school, decided.intakes[choice.school], choice)
        :waiting_lists(lists) => why_waiting(school, lists[choice.school], choice, placement.drawn)
      }

      for line in reasons { lines.push("  {line}") }
    } else if rank == placement.rank {
      lines.push("{label}, {school.id}: seat offered.")
      lines.push("  {why_offered(school, choice, placement.history.held)}")
    } else {
      lines.push("{label}, {school.id}: not needed.")
    }
  }

  lines.append(["", lottery_paragraph(decided, placement)])
  lines.join("\n") + "\n"
}

// Gives the child's number, and what the family needs in order to check it.
fn lottery_paragraph(decided: Outcome, placement: Placement) -> Text {
  number = "{lottery_number(placement.drawn)} of {decided.placements.size}"
  opening = "Your child's lottery number is {number}. Within a group, lower numbers go first."
  if placement.history.drawn is not none { return "{opening}\nIt is kept from the last round." }

  rules = if decided.is_later { later_round_rules } else { first_round_rules }
  id = placement.child.id
  ticket = "Yours is the SHA-256 of \"{decided.seed}:{id}\":\n  {lottery.ticket(decided.seed, id)}"
  text = "{opening}\n{rules.order} {ticket}"
  if decided.has_twins { "{text}\n{rules.twins}" } else { text }
}

fn headline(schools: [School], placement: Placement) -> Text {
  id = placement.child.id
  seat = placement.seat() else return "Result for {id}: no seat at any school that you ranked."
  "Result for {id}: a seat at {schools[seat.school].id}."
}

fn why_offered(school: School, choice: Choice, held: Size?) -> Text {
  if choice.school == held { return "Your child keeps this seat from the last round." }
  if choice.group == sibling_group { return "A sibling is enrolled there, so it is guaranteed." }
  own_group(school, choice)
}

fn why_not(school: School, intake: Intake, choice: Choice) -> List<Text> {
  last = intake.last else return [no_seats]
  cutoff = if last.group == choice.group {
    "So is the last child admitted, whose lottery number is {lottery_number(last.drawn)}."
  } else {
    "The last child admitted is in {group_name(school, last.group)}, which comes earlier."
  }

  [
    "The school filled its {school.seats.with_noun("seat")} with children of higher priority.",
    own_group(school, choice),
    cutoff,
  ]
}

fn why_waiting(school: School, list: [Waiting], choice: Choice, drawn: Size) -> List<Text> {
  place = "Your child is number {waitlist.position(list, choice.group, drawn)} on its waiting list."
  if school.seats == 0 { return [no_seats, place] }
  [
    "Its seats went to children who held them or have higher priority.",
    own_group(school, choice),
    place,
  ]
}

fn own_group(school: School, choice: Choice) -> Text {
  "Your child is in {group_name(school, choice.group)} there."
}

fn group_name(school: School, group: Group) -> Text {
  if group == school.ungrouped() {
    "no priority group"
  } else {
    "the group \"{school.groups[group]}\""
  }
}

// Explains one child's result to their family. All that it says of anybody else is
// the group and the lottery number at which a school filled up.
import ./district { School }
import ./lottery
import ./matching { Choice, Group, Intake, sibling_group }
import ./outcome { Outcome, Placement, lottery_number }

pub fn write(decided: Outcome, placement: Placement) -> Text {
  child = placement.child
  var lines: List<Text> = [headline(decided.schools, placement), ""]
  for rank, choice in child.choices {
    school = decided.schools[choice.school]
    label = if rank < child.ranked { "Choice {rank + 1}" } else { "Added for a sibling" }
    if rank < placement.rank {
      lines.push("{label}, {school.id}: no seat.")
      for line in why_not(school, decided.intakes[choice.school], choice) { lines.push("  {line}") }
    } else if rank == placement.rank {
      lines.push("{label}, {school.id}: seat offered.")
      lines.push("  {why_offered(school, choice)}")
    } else {
      lines.push("{label}, {school.id}: not needed.")
    }
  }

  number = "{lottery_number(placement.drawn)} of {decided.placements.size}"
  ticket_text = "{decided.seed}:{child.id}"
  lines.append([
    "",
    "Your child's lottery number is {number}. Within a group, lower numbers go first.",
    "The numbers follow the order of the tickets. Yours is the SHA-256 of \"{ticket_text}\":",
    "  {lottery.ticket(decided.seed, child.id)}",
  ])
  lines.join("\n") + "\n"
}

fn headline(schools: [School], placement: Placement) -> Text {
  id = placement.child.id
  seat = placement.seat() else return "Result for {id}: no seat at any school that you ranked."
  "Result for {id}: a seat at {schools[seat.school].id}."
}

fn why_offered(school: School, choice: Choice) -> Text {
  if choice.group == sibling_group { return "A sibling is enrolled there, so it is guaranteed." }
  "Your child is in {group_name(school, choice.group)} there."
}

fn why_not(school: School, intake: Intake, choice: Choice) -> List<Text> {
  last = intake.last else return ["The school has no seats to offer."]
  cutoff = if last.group == choice.group {
    "So is the last child admitted, whose lottery number is {lottery_number(last.child)}."
  } else {
    "The last child admitted is in {group_name(school, last.group)}, which comes earlier."
  }

  [
    "The school filled its {school.seats.with_noun("seat")} with children of higher priority.",
    "Your child is in {group_name(school, choice.group)} there.",
    cutoff,
  ]
}

fn group_name(school: School, group: Group) -> Text {
  if group == school.ungrouped() {
    "no priority group"
  } else {
    "the group \"{school.groups[group]}\""
  }
}

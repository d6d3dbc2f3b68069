// What the enrollment office is shown.
import csv
import ./district { School, sibling_group }
import ./lottery { lottery_number }
import ./matching { Group, Shortfall }
import ./outcome { Outcome, Placement }
import ./round { Round }
import ./sheet { Problem }
import ./waitlist

// Returns the match as CSV, with a row for each child.
pub fn places(decided: Outcome) -> Text {
  var out = csv.Writer.for_people(',', line_ending: :lf)
  header: [Text; 6] = ["child", "school", "choice", "group", "lottery", "was"]

  // A first round has no `was`. Its rows are cut short of that cell, so that a row can be an array
  // in any round, and needs no list allocated for it.
  columns = if decided.is_later { header.size } else { header.size - 1 }
  out.write_row(header[..columns])
  for placement in decided.placements {
    out.write_row(place_cells(decided.schools, placement)[..columns])
  }

  out.take_text()
}

fn place_cells(schools: [School], placement: Placement) -> [Text; 6] {
  child = placement.child
  history = placement.history
  number = "{lottery_number(placement.drawn)}"
  if history.is_withdrawn {
    return [child.id, "", round.withdrawn_choice, "", number, history.was]
  }

  seat = placement.seat() else return [child.id, "", "", "", number, history.was]
  school = schools[seat.school]
  choice = if placement.rank < child.ranked { "{placement.rank + 1}" } else { "unranked" }
  [child.id, school.id, choice, group_cell(school, seat.group), number, history.was]
}

// Returns every school's waiting list as CSV.
pub fn waiting_lists(decided: Outcome) -> Text {
  var out = csv.Writer.for_people(',', line_ending: :lf)
  out.write_row(["school", "position", "child", "group", "lottery"])
  for at, list in waitlist.lists(decided) {
    school = decided.schools[at]
    for ahead, waiting in list {
      id = decided.placements[waiting.placement].child.id
      number = "{lottery_number(waiting.drawn)}"
      out.write_row([school.id, "{ahead + 1}", id, group_cell(school, waiting.group), number])
    }
  }

  out.take_text()
}

fn group_cell(school: School, group: Group) -> Text {
  if group == school.ungrouped() { "" } else { school.groups[group] }
}

pub fn summary(decided: Outcome) -> Text {
  placed = decided.placements.count(placement => placement.seat() is not none)
  applying = decided.placements.count(placement => not placement.history.is_withdrawn)
  children = applying.with_noun("child", "children")
  var lines: List<Text> = ["Placed {placed.with_commas()} of {children}."]

  var guarantees = List.filled(decided.schools.size, 0)
  for placement in decided.placements {
    for choice in placement.child.choices {
      if choice.group == sibling_group { guarantees[choice.school] += 1 }
    }
  }

  for at, school in decided.schools {
    if guarantees[at] <= school.seats { continue }
    promised = guarantees[at].with_noun("sibling guarantee")
    lines.push(
      "Note: {school.id} has {promised} for {school.seats.with_noun("seat")}, "
        + "and relies on children getting a school that they prefer."
    )
  }

  lines.join("\n")
}

pub fn refusal(data: Round, shortfalls: [Shortfall]) -> Text {
  promised = if data.is_later { "held seats and sibling guarantees" } else { "sibling guarantees" }
  var text = "No match is issued, because the quotas can't cover the {promised}."
  for shortfall in shortfalls {
    school = data.schools[shortfall.school]
    needed = (school.seats + shortfall.seats).with_commas()
    text.add("\n  {school.id} is {shortfall.seats.with_noun("seat")} short: ")
    text.add("it has {school.seats.with_commas()} and needs {needed}.")
  }

  text
}

pub fn problems(found: [Problem]) -> Text {
  found.map(problem => "{problem.file}:{problem.line}: {problem.message}").join("\n")
}

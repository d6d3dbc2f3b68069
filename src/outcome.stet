// Draws the lottery for a district, runs the match, and puts the names back on its result.
import ./district { Child, District, School }
import ./lottery
import ./matching { Choice, Intake, Market }

// `placements` is sorted by the child's id, and `intakes` has an item for each of `schools`.
pub data Outcome {
  seed: Text,
  schools: List<School>,
  intakes: List<Intake>,
  placements: List<Placement>,
}

// `drawn` is how many children came before this one in the lottery, and `rank` is the index of the
// choice that the child got, or the size of their list if they got none.
pub data Placement { child: Child, drawn: Size, rank: Size }

pub fn Placement.seat(self) -> Choice? { @child.choices.get(@rank) }

pub fn Outcome.find(self, id: Str) -> read Placement? {
  placement = try @placements.get(@placements.partition_point(each => each.child.id < id))
  if placement.child.id == id { placement } else { none }
}

// Families see the lottery counted from 1.
pub fn lottery_number(drawn: Size) -> Int { drawn + 1 }

pub fn decide(data: District, seed: Str) -> Outcome {
  drawn = lottery.positions(seed, data.children.map(child => child.id))
  var choices = List.filled(drawn.size, List<Choice>())
  for at, child in data.children { choices[drawn[at]] = child.choices }

  assignment = matching.assign(Market { seats: data.schools.map(school => school.seats), choices })
  var placements = List<Placement>()
  for at, child in data.children {
    placements.push(Placement { child, drawn: drawn[at], rank: assignment.ranks[drawn[at]] })
  }

  Outcome { seed, schools: data.schools, intakes: assignment.intakes, placements }
}

// Deferred acceptance. Schools and children are only numbers here, and the children are numbered
// in the order of the lottery, so that a lower number wins a tie.

// A priority group at one school. A lower number is a higher priority.
pub type Group = Size

// The children who have a sibling at the school. They rank first, and are guaranteed a seat.
pub const sibling_group: Group = 0

// A school on a child's list, and the child's group at that school.
pub data Choice { school: Size, group: Group }

// The seats at each school, and each child's choices with the favorite first.
pub data Market { seats: List<Size>, choices: List<List<Choice>> }
  where every list in choices {
    every choice in list { choice.school < seats.size }
  }

// A child's place in the order of one school.
pub data Standing { group: Group, child: Size }

// `ranks` has the index of the choice that each child got, or the size of their list if they got
// none. `intakes` has an item for each school.
pub data Assignment { ranks: List<Size>, intakes: List<Intake> }

// How many children a school admitted, and the one among them with the lowest priority.
pub data Intake { admitted: Size, last: Standing? }

// A school that is `seats` short of what its sibling guarantees need.
pub data Shortfall { school: Size, seats: Size }

pub data QuotasTooSmall { shortfalls: List<Shortfall> }

fn is_behind(a: Standing, b: Standing) -> Bool {
  a.group > b.group or (a.group == b.group and a.child > b.child)
}

// The state of a match that is under way. `ranks` covers the children who have started to apply,
// and each heap in `held` has the child with the lowest priority on top.
type Progress { ranks: List<Size>, held: List<Heap<Standing>> }

// Has the child apply to their favorite remaining school, and returns whoever is turned away.
fn Progress.apply(edit self, market: Market, child: Size) -> Size? {
  choice = try market.choices[child].get(@ranks[child])
  edit held = @held[choice.school]
  held.push(Standing { group: choice.group, child }, is_behind)
  if held.size <= market.seats[choice.school] { return none }

  // A school holds siblings even beyond its quota. Any excess at the end is its shortfall, which
  // would spill over and be counted at other schools too if they were sent on.
  last = held.peek() else panic("the school holds the child who just applied")
  if last.group == sibling_group { return none }

  turned_away = last.child
  held.pop(is_behind)
  @ranks[turned_away] += 1
  turned_away
}

// The children enter one at a time, and each chain of moves runs out before the next one enters.
// That ends in the same match as rounds in which everybody applies at once.
fn defer_acceptance(market: Market) -> Progress {
  var progress = Progress { ranks: [], held: List.filled(market.seats.size, Heap<Standing>()) }
  for newcomer in 0..market.choices.size {
    progress.ranks.push(0)
    var moving: Size? = newcomer
    while moving is some(child) { moving = progress.apply(market, child) }
  }

  progress
}

fn find_shortfalls(seats: [Size], intakes: [Intake]) -> List<Shortfall> {
  var shortfalls = List<Shortfall>()
  for school, intake in intakes {
    if intake.admitted > seats[school] {
      shortfalls.push(Shortfall { school, seats: intake.admitted - seats[school] })
    }
  }

  shortfalls
}

// Fails if some school has fewer seats than children who need their guaranteed seat there.
pub fn assign(market: Market) -> Assignment {
  Progress { ranks, held } = defer_acceptance(market)
  intakes = held.map(heap => Intake { admitted: heap.size, last: heap.peek() })
  shortfalls = find_shortfalls(market.seats, intakes)
  if not shortfalls.is_empty() { fail QuotasTooSmall { shortfalls } }

  Assignment { ranks, intakes }
}

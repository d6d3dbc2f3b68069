// Each choice is a school and a group.
fn market_of(seats: [Size], lists: [List<(Size, Group)>]) -> Market {
  choices = lists.map(list => list.map(((school, group)) => Choice { school, group }))
  Market { seats, choices }
}

test "a better group beats the lottery, which breaks ties" {
  assignment = assign(market_of([2], [[(0, 2)], [(0, 2)], [(0, 1)]]))
  expect assignment.ranks == [0, 1, 0]
  expect assignment.intakes == [Intake { admitted: 2, last: Standing { group: 2, drawn: 0 } }]
}

test "a child who is turned away can take the seat of one who ranked that school first" {
  market = market_of([1, 1, 1], [[(1, 2), (2, 1)], [(0, 2), (1, 1)], [(0, 1)]])
  expect assign(market).ranks == [1, 1, 0]
}

test "of two stable matches, the children get the one that they prefer" {
  expect assign(market_of([1, 1], [[(0, 2), (1, 1)], [(1, 2), (0, 1)]])).ranks == [0, 0]
}

test "there may be no seats, no choices or no children" {
  expect assign(market_of([0], [[(0, 1)], []])).ranks == [1, 0]
  expect assign(market_of([3], [])).intakes == [Intake { admitted: 0, last: none }]
}

test "a guarantee takes no seat if the child gets a school that they prefer" {
  expect assign(market_of([1, 1], [[(1, 1), (0, 0)], [(0, 0)]])).ranks == [0, 0]
}

test "every school that is short is named" {
  expect assign(
    market_of([1, 1, 0], [[(0, 0)], [(0, 0)], [(0, 0)], [(1, 0)], [(2, 0)]])
  ) fails QuotasTooSmall {
    shortfalls: [Shortfall { school: 0, seats: 2 }, Shortfall { school: 2, seats: 1 }],
  }
}

test "a child with siblings at two schools counts only at the one that they prefer" {
  expect assign(market_of([0, 0], [[(1, 0), (0, 0)]])) fails QuotasTooSmall {
    shortfalls: [Shortfall { school: 1, seats: 1 }],
  }
}

// The rest of this file tries every possible match of a small market against the spec's words.
type Few = Size where it <= 2
type Lists = List<List<(Few, Few)>> where it.size <= 5

fn small_market(seats: [Few; 3], lists: Lists) -> Market {
  var choices = List<List<Choice>>()
  for list in lists {
    var distinct = List<Choice>()
    for (school, group) in list {
      if distinct.all(choice => choice.school != school) { distinct.push(Choice { school, group }) }
    }

    choices.push(distinct)
  }

  Market { seats: seats.map(count => Size(count)), choices }
}

// Returns the group and the number of each child who is placed at the school.
fn roll(market: Market, ranks: [Size], school: Size) -> List<(Int, Int)> {
  var placed = List<(Int, Int)>()
  for child, rank in ranks {
    if market.choices[child].get(rank) is some(got) and got.school == school {
      placed.push((got.group, child))
    }
  }

  placed
}

fn keeps_the_rules(market: Market, ranks: [Size]) -> Bool {
  for school, seats in market.seats {
    if roll(market, ranks, school).size > seats { return false }
  }

  for child, rank in ranks {
    for missed in market.choices[child][..rank] {
      placed = roll(market, ranks, missed.school)
      if missed.group == 0 or placed.size < market.seats[missed.school] { return false }
      if placed.any(other => other > (Int(missed.group), Int(child))) { return false }
    }
  }

  true
}

fn lawful_matches(market: Market) -> List<List<Size>> {
  var matches: List<List<Size>> = [[]]
  for list in market.choices {
    var longer = List<List<Size>>()
    for ranks in matches {
      for rank in 0..=list.size { longer.push(ranks + [Size(rank)]) }
    }

    matches = longer
  }

  matches.filter(ranks => keeps_the_rules(market, ranks))
}

test "the match is the best lawful one, and is refused only if there is none" (
  seats: [Few; 3],
  lists: Lists,
) {
  market = small_market(seats, lists)
  lawful = lawful_matches(market)
  assignment = assign(market) catch _ {
    expect lawful.is_empty()
    return
  }

  expect lawful.has(assignment.ranks)
  for child, rank in assignment.ranks { expect lawful.all(other => rank <= other[child]) }
  for school, intake in assignment.intakes {
    placed = roll(market, assignment.ranks, school)
    expect intake.admitted == placed.size
    expect intake.last.map(last => (Int(last.group), Int(last.drawn))) == placed.max()
  }
}

test "adding the seats that are reported missing makes a match possible" (
  seats: [Few; 3],
  lists: Lists,
) {
  market = small_market(seats, lists)
  _ = assign(market) catch e {
    var raised = market.seats
    for shortfall in e.shortfalls { raised[shortfall.school] += shortfall.seats }
    enlarged = Market { seats: raised, choices: market.choices }
    expect keeps_the_rules(enlarged, assign(enlarged).ranks)
  }
}

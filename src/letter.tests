import ./fixtures { district_of }
import ./report
import ./round
import ./twins { Families }

// With the seed "spring", the lottery's order is ben, cy, dee, ann.
fn letter_for(id: Str) -> Text {
  data = district_of(
    "Oak,1,staff;near\nElm,1,near\nAsh,0,\nFir,2,\nYew,1,\n",
    "ann,1,Ash\nann,2,Oak\nann,3,Elm\nann,4,Fir\nann,5,Yew\n"
      + "ben,1,Oak\ncy,1,Oak\ncy,2,Elm\ndee,1,Elm\n",
    "Oak,ben,staff\nOak,ann,near\nYew,dee,sibling\n",
  )
  decided = outcome.decide(round.first(data, Families()), "spring")
  write(
    decided,
    grounds_for(decided),
    decided.find(id) else panic("the test names a child who applied"),
  )
}

test "each choice has its reason" {
  expect letter_for("ann") == """
    Result for ann: a seat at Fir.

    Choice 1, Ash: no seat.
      The school has no seats to offer.
    Choice 2, Oak: no seat.
      The school filled its 1 seat with children of higher priority.
      Your child is in the group "near" there.
      The last child admitted is in the group "staff", which comes earlier.
    Choice 3, Elm: no seat.
      The school filled its 1 seat with children of higher priority.
      Your child is in no priority group there.
      So is the last child admitted, whose lottery number is 2.
    Choice 4, Fir: seat offered.
      Your child is in no priority group there.
    Choice 5, Yew: not needed.

    Your child's lottery number is 4 of 4. Within a group, lower numbers go first.
    The numbers follow the order of the tickets. Yours is the SHA-256 of "spring:ann":
      e631dfc8f5b122bc66596faca482bb1c1466fd1ff339a26e75e9564407f44768

    """
}

test "a school that was added for a sibling isn't called a choice" {
  expect letter_for("dee").contains(
    "Added for a sibling, Yew: seat offered.\n  A sibling is enrolled there, so it is guaranteed.\n"
  )
}

// Generated towns have only four schools, with three groups at most.
test "late choices and groups keep their own numbers and names" {
  numbers = List.filled_by(12, at => at + 1)
  groups = numbers.map(number => "g{number}").join(";")
  data = district_of(
    numbers.map(number => "s{number},{Int(number > 10)},{groups}\n").join(""),
    "ben,1,s11\n" + numbers.map(number => "ann,{number},s{number}\n").join(""),
    "s11,ben,g10\ns11,ann,g11\ns12,ann,g12\n",
  )
  decided = outcome.decide(round.first(data, Families()), "spring")
  expect report.places(decided).lines()[1..] == ["ann,s12,12,g12,2", "ben,s11,1,g10,1"]
  expect write(decided, grounds_for(decided), decided.placements[0]).contains("""
    Choice 11, s11: no seat.
      The school filled its 1 seat with children of higher priority.
      Your child is in the group "g11" there.
      The last child admitted is in the group "g10", which comes earlier.
    Choice 12, s12: seat offered.
      Your child is in the group "g12" there.
    """)
}

test "a letter names no other child" {
  ids: List<Text> = ["ann", "ben", "cy", "dee"]
  for id in ids {
    words = letter_for(id).split_in(ascii_set(" \n:.,\"")).list()
    for other in ids { expect words.has(other) == (other == id) }
  }
}

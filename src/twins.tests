import ./fixtures { district_of, problems_in }

fn families_in(rows: Str) -> Families {
  data = district_of("Oak,1,\n", "ann,1,Oak\nben,1,Oak\ncy,1,Oak\ndee,1,Oak\neve,1,Oak\n")
  read(data, "family,child\n{rows}")
}

fn problems(rows: Str) -> List<Text> { problems_in(() => families_in(rows)) }

test "a family has two or more children, in any rows" {
  expect families_in("").is_empty()
  expect families_in("Roy,eve\nLee,ann\n Roy , cy\n,\nLee,ben\nRoy,dee\n")
    == Map.of_pairs([("ann", "Lee"), ("ben", "Lee"), ("cy", "Roy"), ("dee", "Roy"), ("eve", "Roy")])
}

test "each row needs a family, and a child who applied and isn't listed yet" {
  expect problems(" ,ann\nLee,Ben\nLee,bea\nLee,zed\nLee,\nLee,cy\u{200b}\n") == [
    `twins.csv:2: the family is blank`,
    `twins.csv:3: the child "Ben" isn't in choices.csv`,
    `twins.csv:4: the child "bea" isn't in choices.csv`,
    `twins.csv:5: the child "zed" isn't in choices.csv`,
    `twins.csv:6: the child "" isn't in choices.csv`,
    `twins.csv:7: the id has an invisible character, U+200B`,
  ]
  expect problems("Lee,ann\nLee,ben\n{each("Lee", "Roy")},ann\n")
    == [`twins.csv:4: "ann" is already on line 2`]
}

test "a family of one is refused, once every row is otherwise right" {
  expect problems("Roy,eve\nLee,ann\nLee,ben\nlee,cy\n") == [
    `twins.csv:2: the family "Roy" has only one child`,
    `twins.csv:5: the family "lee" has only one child`,
  ]
  expect problems("Roy,eve\nLee,ann\nLee,zed\n")
    == [`twins.csv:4: the child "zed" isn't in choices.csv`]
}

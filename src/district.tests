import random
import ./fixtures { district_of, problems_in }
import ./model

const two_schools: Str = "Oak,2,staff; walk zone\nElm,0,\n"

fn problems(schools: Str, choices: Str = "", priorities: Str = "") -> List<Text> {
  problems_in(() => district_of(schools, choices, priorities))
}

test "schools and children are sorted by id, and choices by rank" {
  elm = Choice { school: 0, group: 1 }
  oak = Choice { school: 1, group: 3 }
  expect district_of(two_schools, "ben,2,Elm\nann,1,Elm\nben,1,Oak\n", "") == District {
    schools: [
      School { id: "Elm", seats: 0, groups: ["sibling"] },
      School { id: "Oak", seats: 2, groups: ["sibling", "staff", "walk zone"] },
    ],
    children: [
      Child { id: "ann", choices: [elm], ranked: 1 },
      Child { id: "ben", choices: [oak, elm], ranked: 2 },
    ],
    child_index: Map.of_pairs([("ann", 0), ("ben", 1)]),
  }
}

test "a run stops at the first file that has mistakes" {
  expect problems(",1,\n", ",1,Oak\n", "Ash,,\n") == [`schools.csv:2: the school is blank`]
  expect problems(two_schools, ",1,Oak\n", "Ash,,\n") == [`choices.csv:2: the child is blank`]
}

// schools.csv

fn not_a_guarantee(name: Str) -> Text {
  "leave out or rename \"{name}\": the guarantee's group is \"sibling\", "
    + "which every school has, and any other needs a name without that word"
}

test "mistakes in the schools" {
  expect problems(
    ",1,\nA,-1,\nA,1,\nB,,\nC,99999999999999999999,\nD,1,x;;y\nE,1,x;x\nF,1,Siblings\n"
  )
    == [
      `schools.csv:2: the school is blank`,
      `schools.csv:3: "-1" isn't a number of seats`,
      `schools.csv:4: "A" is already on line 3`,
      `schools.csv:5: "" isn't a number of seats`,
      `schools.csv:6: "99999999999999999999" isn't a number of seats`,
      `schools.csv:7: a group's name is blank`,
      `schools.csv:8: the group "x" is listed twice`,
      "schools.csv:9: " + not_a_guarantee("Siblings"),
    ]
}

test "no group of a school's own can pass for the siblings, even with an invisible character" {
  for name in ["sibling", "siblings", "SIBLING", "sibLings", "half-sibling", "sibling\u{200b}"] {
    expect problems("Oak,1,staff; {name}\n") == ["schools.csv:2: {not_a_guarantee(name)}"]
    expect problems("Oak,1,{name}\n") == ["schools.csv:2: {not_a_guarantee(name)}"]
  }

  for code in u32(0)..0xe1000 {
    char = Char.of(code) else continue
    if not unicode.is_default_ignorable(char) { continue }
    for name in ["sibling", " SIBLINGS "] {
      for at in 0..=name.size {
        expect problems("Oak,1,staff;{name[..at]}{char}{name[at..]}\n").size == 1
      }
    }
  }
}

// Each letter of the word in every case that it has, with the long s and Turkish's two i's.
const sibling_letters: List<Text> = [
  "sS\u{17f}",
  "iI\u{130}\u{131}",
  "bB",
  "lL",
  "iI\u{130}\u{131}",
  "nN",
  "gG",
]

test "a group is refused just if a reader would see the word sibling in its name" (number: u32) {
  var rng = random.new(number)
  around: List<Text> = ["", "", "s", "S", "half-", " enrolled", "Has ", "sib", "(2)", "\u{e9}"]
  var letters = sibling_letters.map(cases => "{rng.sample(cases.char_list(), 1)[0]}")
  is_spelled = each(true, false)
  if not is_spelled { letters[rng.below(letters.size)] = "x" }

  var name = around[rng.below(around.size)]
  for letter in letters {
    name.add(letter)
    (first, last) = model.invisible_ranges[rng.below(model.invisible_ranges.size)]
    char = Char.of(u32(rng.between(first, last))) else panic("no range has a surrogate")
    if rng.chance(0.3) and not char.is_unsafe_to_print() { name.push_char(char) }
  }

  name.add(around[rng.below(around.size)])
  groups = rng.sample([name, "staff", "near"], 3).join(";")
  lines = problems("Elm,1,\nOak,1,{groups}\n").map(problem => copy problem.cut(' ').0)
  expect lines == if is_spelled { ["schools.csv:3:"] } else { [] }
}

// Some names need one, as Persian ones need U+200C.
test "the name of a school or a group may have an invisible character" {
  name = "a{each("\u{ad}", "\u{200b}", "\u{200c}", "\u{fe0f}")}b"
  expect problems("{name},1,{name}\n", "ann,1,{name}\n", "{name},ann,{name}\n") == []
}

// choices.csv

test "mistakes in the choices" {
  expect problems(two_schools, ",1,Oak\nann,0,Oak\nann,1,oak\n") == [
    `choices.csv:2: the child is blank`,
    `choices.csv:3: "0" isn't a rank, such as 1 or 2`,
    `choices.csv:4: the school "oak" isn't in schools.csv`,
  ]
  expect problems(two_schools, "ann,1,Oak\nben,2,Oak\nann,1,Elm\ncy,1,Oak\ncy,2,Oak\n") == [
    `choices.csv:3: "ben" has a choice 2 but no choice 1`,
    `choices.csv:4: "ann" already has a choice 1, on line 2`,
    `choices.csv:6: "cy" ranks "Oak" twice`,
  ]
}

// Every list of up to three rows is tried, and so every order of them.
test "choices are accepted just if each child's ranks count up from 1, at different schools" {
  var kinds = List<(Int, Int, Int)>()
  for number in 0..18 { kinds.push((number % 2, 1 + number / 2 % 3, number / 6)) }
  for number in 0..19 * 19 * 19 {
    rows = [number % 19, number / 19 % 19, number / 361].filter_map(at => kinds.get(at))
    is_valid = [0, 1].all(child => {
      own = rows.filter(row => row.0 == child)
      own.map(row => row.1).sorted() == List.filled_by(own.size, at => at + 1)
        and Set.of(own.map(row => row.2)).size == own.size
    })

    choices = rows.map(((child, rank, school)) => "c{child},{rank},s{school}\n").join("")
    expect problems("s0,1,\ns1,1,\ns2,1,\n", choices).is_empty() == is_valid
  }
}

test "every invisible character is refused in a child's id, wherever it stands, and is named" {
  for (first, last) in model.invisible_ranges {
    for code in first..=last {
      char = Char.of(code) else panic("no range has a surrogate")
      message = "the id has an invisible character, U+{Int(code).hex(4).upper_ascii()}"
      choices = "{char}ann,1,Oak\na{char}nn,1,Oak\n\"ann {char} \",1,Oak\n{char},1,Oak\n"
      expect problems(two_schools, choices)
        == [2, 3, 4, 5].map(line => "choices.csv:{line}: {message}")
    }
  }
}

test "ids that differ in case, in how an accent is typed or in alphabet are different children" {
  ids: List<Text> = ["zoe", "Zoe", "zo\u{eb}", "zoe\u{308}", "z\u{43e}e"]
  district = district_of(two_schools, ids.map(id => "{id},1,Oak\n").join(""), "")
  expect district.children.map(child => child.id) == ids.sorted()
}

// priorities.csv

// Returns the first child's choices, each as a school and a group.
fn first_list(choices: Str, priorities: Str) -> List<Text> {
  district = district_of(two_schools + "Ash,1,near\n", choices, priorities)
  district.children[0].choices.map(choice => "{district.schools[choice.school].id} {choice.group}")
}

test "a child's best group counts" {
  expect first_list("ann,1,Oak\n", "Oak,ann,walk zone\nOak,ann,staff\n") == ["Oak 1"]
  expect first_list("ann,1,Oak\n", "Oak,ann,sibling\nOak,ann,staff\n") == ["Oak 0"]
}

test "a school that wasn't ranked is added only for a sibling, and after the last choice" {
  expect first_list("ann,1,Elm\n", "Oak,ann,staff\n") == ["Elm 1"]
  expect first_list("ann,1,Elm\n", "Ash,ann,sibling\nOak,ann,staff\nAsh,ann,sibling\n")
    == ["Elm 1", "Ash 0"]
}

test "mistakes in the priorities" {
  expect problems(two_schools, "ann,1,Oak\n", "Ash,ann,staff\nOak,anne,sibling\nOak,ann,walk\n")
    == [
      `priorities.csv:2: the school "Ash" isn't in schools.csv`,
      `priorities.csv:3: the child "anne" isn't in choices.csv`,
      `priorities.csv:4: "Oak" has no group "walk", only sibling; staff; walk zone`,
    ]
}

test "each child with several unranked siblings' schools is reported once, with all of them" {
  priorities = "Oak,ann,sibling\nOak,ann,sibling\nYew,ben,sibling\nOak,ben,sibling\n"
    + "Elm,ben,sibling\nYew,ann,sibling\nAsh,ann,sibling\nElm,ann,sibling\nYew,ann,sibling\n"
  expect problems(two_schools + "Ash,1,\nYew,1,\n", "ann,1,Elm\nben,1,Oak\n", priorities) == [
    `priorities.csv:6: "ben" has siblings at the unranked schools "Elm", "Yew": `
      + "the family has to rank them",
    `priorities.csv:7: "ann" has siblings at the unranked schools "Ash", "Oak", "Yew": `
      + "the family has to rank them",
  ]
}

test "a school's groups are listed only in the first message about an unknown group there" {
  priorities =
    "Oak,al,Staff\nOak,ann,Staff\nOak,ann,Walk zone\nElm,ann,Staff\nOak,ann,Staff\nElm,ann,\n"
  expect problems(two_schools, "ann,1,Oak\n", priorities) == [
    `priorities.csv:2: the child "al" isn't in choices.csv`,
    `priorities.csv:3: "Oak" has no group "Staff", only sibling; staff; walk zone`,
    `priorities.csv:4: "Oak" has no group "Walk zone"`,
    `priorities.csv:5: "Elm" has no group "Staff", only sibling`,
    `priorities.csv:6: "Oak" has no group "Staff"`,
    `priorities.csv:7: "Elm" has no group ""`,
  ]
}

test "ids and groups match only in the same case" {
  expect problems(two_schools, "ann,1,Oak\n", "oak,ann,staff\nOak,Ann,staff\nOak,ann,Sibling\n")
    == [
      `priorities.csv:2: the school "oak" isn't in schools.csv`,
      `priorities.csv:3: the child "Ann" isn't in choices.csv`,
      `priorities.csv:4: "Oak" has no group "Sibling", only sibling; staff; walk zone`,
    ]
  district = district_of("oak,1,Near;near\nOak,2,\n", "ann,1,Oak\nAnn,1,oak\n", "oak,Ann,near\n")
  expect district.children == [
    Child { id: "Ann", choices: [Choice { school: 1, group: 2 }], ranked: 1 },
    Child { id: "ann", choices: [Choice { school: 0, group: 1 }], ranked: 1 },
  ]
}

// Any of the three files

test "one more row is accepted or refused wherever it stands" (order: u32) {
  var files: List<List<Text>> = [
    ["Oak,2,staff", "Elm,1,", "Ash,0,near"],
    ["ann,1,Oak", "ann,2,Elm", "ben,1,Elm"],
    ["Oak,ann,staff", "Ash,ann,sibling", "Oak,ben,sibling"],
  ]
  extras: List<(Int, Text, Bool)> = [
    (0, "Oak,2,staff", false),
    (0, "Oak,3,staff", false),
    (0, "Yew,x,", false),
    (0, "Yew,1,", true),
    (1, "ann,1,Oak", false),
    (1, "ann,4,Ash", false),
    (1, "ann,3,Ash", true),
    (2, "Ash,ann,staff", false),
    (2, "Ash,cy,sibling", false),
    (2, "Ash,ann,near", true),
    (2, "Ash,ann,sibling", true),
    (2, "Ash,ben,sibling", false),
    (2, "Ash,ben,near", true),
    (2, "Elm,ben,sibling", true),
  ]
  (file, row, is_accepted) = extras[each(0..extras.size)]
  files[file].push(row)
  var rng = random.new(order)
  for edit rows in files { rng.shuffle(edit rows) }
  texts = files.map(rows => rows.join("\n"))
  expect problems(texts[0], texts[1], texts[2]).is_empty() == is_accepted
}

// Changes one byte of one file, or cuts the file off there.
test "a damaged file is read or refused, and never panics" (position: u8, new_byte: u8?) {
  var files: List<Text> = [two_schools, "ann,1,Oak\nann,2,Elm\nben,1,Elm\n", "Oak,ben,sibling\n"]
  damaged = each(0..3)
  var bytes = copy files[damaged].bytes
  index = Int(position) % bytes.size
  if new_byte is some(byte) { bytes[index] = byte } else { bytes.truncate(index) }
  files[damaged] = bytes.utf8_lossy()
  _ = problems(files[0], files[1], files[2])
}

// These tests run the real main on a simulated machine.
import shlex
import server/scenarios { CommandResult, run_command, start_command, write_file }
import ./model

// The whole text of each file in the folder d, and of last.csv beside it.
pub data Folder {
  schools: Text,
  choices: Text,
  priorities: Text = "school,child,group\n",
  twins: Text? = none,
  withdrawn: Text? = none,
  last: Text? = none,
}

// Takes the rows below the usual headers.
pub fn Folder.new(schools: Str, choices: Str, priorities: Str = "") -> Folder {
  Folder {
    schools: "school,seats,groups\n{schools}",
    choices: "child,rank,school\n{choices}",
    priorities: "school,child,group\n{priorities}",
  }
}

// With the seed "spring", the tickets go finn, ben, cy, eve, dee, ann, gus.
pub fn in_folder(folder: Folder, scene: fn()) {
  scenarios.run(main, autostart: false, () => {
    write_file("d/schools.csv", folder.schools)
    write_file("d/choices.csv", folder.choices)
    write_file("d/priorities.csv", folder.priorities)
    if folder.twins is some(text) { write_file("d/twins.csv", text) }
    if folder.withdrawn is some(text) { write_file("d/withdrawn.csv", text) }
    if folder.last is some(text) { write_file("last.csv", text) }
    scene()
  })
}

test "the match has a row for each child" with scenarios {
  choices = "ann,1,Oak\nben,1,Oak\nben,2,Elm\ncy,1,Elm\ndee,1,Oak\n"
  folder = Folder("Oak,1,staff\nElm,1,\nAsh,1,\n", choices, "Oak,ann,staff\nAsh,dee,sibling\n")
  in_folder(folder, () => {
    expect run_command("match d --seed spring") == CommandResult {
      stdout: """
        child,school,choice,group,lottery
        ann,Oak,1,staff,4
        ben,Elm,2,,1
        cy,,,,2
        dee,Ash,unranked,sibling,3

        """,
      stderr: "Placed 3 of 4 children.\n",
    }
  })
}

test "quotas that can't cover the guarantees are named, and there is no match" with scenarios {
  choices = "ann,1,Oak\nben,1,Oak\ncy,1,Oak\ndee,1,Elm\n"
  priorities = "Oak,ann,sibling\nOak,ben,sibling\nOak,cy,sibling\nElm,dee,sibling\n"
  in_folder(Folder("Oak,1,\nElm,0,\nAsh,9,\n", choices, priorities), () => {
    expect run_command("match d --seed spring") == CommandResult {
      exit_code: 1,
      stderr: """
        No match is issued, because the quotas can't cover the sibling guarantees.
          Elm is 1 seat short: it has 0 and needs 1.
          Oak is 2 seats short: it has 1 and needs 3.

        """,
    }
  })
}

test "guarantees that fit only because one isn't used are pointed out" with scenarios {
  folder =
    Folder("Oak,1,\nElm,1,\n", "ann,1,Oak\nben,1,Elm\n", "Oak,ann,sibling\nOak,ben,sibling\n")
  in_folder(folder, () => {
    expect run_command("match d --seed spring") == CommandResult {
      stdout: "child,school,choice,group,lottery\nann,Oak,1,sibling,2\nben,Elm,1,,1\n",
      stderr: "Placed 2 of 2 children.\nNote: Oak has 2 sibling guarantees for 1 seat, "
        + "and relies on children getting a school that they prefer.\n",
    }
  })
}

test "a name is quoted if it has to be, and can't run as a formula" with scenarios {
  in_folder(Folder("\"Oak, North\",1,\n", "=1+1,1,\"Oak, North\"\n"), () => {
    expect run_command("match d --seed spring").stdout.lines()[1]
      == `"'=1+1","Oak, North","1","","1"`
  })
}

test "bad input exits with 2, and there is no match" with scenarios {
  in_folder(Folder("Oak,1,\n", "ann,1,Elm\nben,x,Oak\n"), () => {
    expect run_command("match d --seed spring") == CommandResult {
      exit_code: 2,
      stderr: """
        choices.csv:2: the school "Elm" isn't in schools.csv
        choices.csv:3: "x" isn't a rank, such as 1 or 2

        """,
    }

    expect run_command("match x --seed spring") == CommandResult {
      exit_code: 2,
      stderr: "place-matcher: \"x/schools.csv\": no such file or folder\n",
    }
  })
}

// The rows of a later round's six files, each beginning with its header. They have no mistake.
fn rows_by_file(children: Int, groups: Int) -> Map<Text, List<Text>> {
  names = List.filled_by(groups, at => "score {at}").join(";")
  var files = Map<Text, List<Text>>()
  files["schools"] = ["school,seats,groups", "s0,{children},{names}", "s1,{children},{names}"]
  files["choices"] = ["child,rank,school"]
  files["priorities"] = ["school,child,group"]
  files["twins"] = ["family,child"]
  files["withdrawn"] = ["child"]
  files["last"] = ["child,school,choice,lottery"]
  for at in 0..children {
    files["choices"].append(["c{at},1,s{at % 2}", "late{at},1,s0"])
    files["priorities"].push("s{at % 2},c{at},score {at % groups}")
    files["twins"].push("Lee,c{at}")
    files["withdrawn"].push("late{at}")
    files["last"].push("c{at},s{at % 2},1,{at + 1}")
  }

  files
}

test "a slip all down any column is reported at every row, and the report grows only as the files do" (
  more_children: u8,
  more_groups: u8,
) with scenarios {
  set_time_limit(120s)
  (file, column) = each(
    ("schools", 1),
    ("choices", 1),
    ("choices", 2),
    ("priorities", 0),
    ("priorities", 1),
    ("priorities", 2),
    ("twins", 1),
    ("withdrawn", 0),
    ("last", 0),
    ("last", 1),
    ("last", 3),
  )
  var files = rows_by_file(20 + Int(more_children), 50 + Int(more_groups))
  for edit row in files[file][1..] {
    var cells = row.split(',').map(cell => copy cell)
    cells[column].add("X")
    row = cells.join(",")
  }

  folder = Folder {
    schools: files["schools"].join("\n"),
    choices: files["choices"].join("\n"),
    priorities: files["priorities"].join("\n"),
    twins: files["twins"].join("\n"),
    withdrawn: files["withdrawn"].join("\n"),
    last: files["last"].join("\n"),
  }

  in_folder(folder, () => {
    refused = run_command("match d --seed spring --after last.csv")
    messages = refused.stderr.lines()
    expect refused.exit_code == 2 and messages.size == files[file].size - 1
    for at, message in messages { expect message.contains("{file}.csv:{at + 2}: ") }

    // Besides what it quotes from the files, a message has at most 80 bytes of its own words.
    files_size = files.values().sum(rows => rows.join("\n").size)
    expect refused.stderr.size <= files_size + 80 * messages.size
  })
}

test "a file that isn't UTF-8 is refused" with scenarios {
  in_folder(example, () => {
    write_file("d/choices.csv", concat(["child,rank,school\nzo", [0xeb], ",1,Oak\n"]))
    expect run_command("match d --seed spring") == CommandResult {
      exit_code: 2,
      stderr: "place-matcher: \"d/choices.csv\": it isn't UTF-8 text\n",
    }
  })
}

pub fn expect_all_to_refuse(message: Str, options: Str = "") {
  for command in ["match", "explain", "waitlist"] {
    expect run_command("{command} d --seed spring {options}")
      == CommandResult { exit_code: 2, stderr: "{message}\n" }
  }
}

test "two ditto marks can't hide a child" with scenarios {
  folder = Folder {
    schools: "school,seats,groups\nOak,3,\n",
    choices: "child,rank,school,note\nann,1,Oak,by phone\nben,1,Oak,\"\ncy,1,Oak,\"\n",
  }

  in_folder(folder, () => {
    expect_all_to_refuse("choices.csv:3: a cell has a line break, so a quote may be stray")
  })
}

test "two ditto marks can't hide a guarantee" with scenarios {
  folder = Folder {
    schools: "school,seats,groups\nOak,3,\n",
    choices: "child,rank,school\nann,1,Oak\nben,1,Oak\ncy,1,Oak\ndee,1,Oak\n",
    priorities: "school,child,group,note\r\nOak,ben,sibling,checked\r\n"
      + "Oak,cy,sibling,\"\r\nOak,ann,sibling,\"\r\n",
  }

  in_folder(folder, () => {
    expect_all_to_refuse("priorities.csv:3: a cell has a line break, so a quote may be stray")
  })
}

test "a byte order mark, and any note on one line, are accepted" with scenarios {
  folder = Folder {
    schools: "\u{feff}school,seats,groups\nOak,2,\n",
    choices: "\u{feff}child,rank,school,note\r\nann,1,Oak,\"by phone, said \"\"urgent\"\"\"\r\n"
      + "ben,1,Oak,pasted\u{200b}\r\ncy,1,Oak,\"\"\"\"\r\n",
  }

  in_folder(folder, () => {
    expect run_command("match d --seed spring") == CommandResult {
      stdout: "child,school,choice,group,lottery\nann,,,,3\nben,Oak,1,,1\ncy,Oak,1,,2\n",
      stderr: "Placed 2 of 3 children.\n",
    }
  })
}

test "a family has to rank two siblings' schools, whatever their names and seats" with scenarios {
  (other, seats) = (each("Elm", "Yew"), each(0, 1))
  priorities = "Oak,ann,sibling\n{other},ann,sibling\n"
  folder = Folder("Ash,{seats},\n{other},{seats},\nOak,1,\n", "ann,1,Ash\n", priorities)
  in_folder(folder, () => {
    names = if other == "Elm" { `"Elm", "Oak"` } else { `"Oak", "Yew"` }
    expect_all_to_refuse(
      "priorities.csv:3: \"ann\" has siblings at the unranked schools {names}: "
        + "the family has to rank them"
    )
  })
}

test "one unranked sibling's school is added, even if its row is repeated" with scenarios {
  priorities = "Elm,ann,sibling\nOak,ann,sibling\nElm,ben,sibling\nElm,ben,sibling\n"
  folder = Folder("Ash,0,\nElm,1,\nOak,1,\n", "ann,1,Ash\nann,2,Oak\nben,1,Oak\n", priorities)
  in_folder(folder, () => {
    matched = run_command("match d --seed spring")
    expect matched.exit_code == 0
    expect matched.stdout
      == "child,school,choice,group,lottery\nann,Oak,2,sibling,2\nben,Elm,unranked,sibling,1\n"
  })
}

test "a zero-width space can't give a child a second ticket" with scenarios {
  in_folder(Folder("Oak,2,\n", "ann,1,Oak\nann\u{200b},1,Oak\n"), () => {
    expect_all_to_refuse("choices.csv:3: the id has an invisible character, U+200B")
  })
}

fn expect_invisible_seed_refused(seed: Str) {
  for command in ["match", "explain", "waitlist"] {
    expect run_command(shlex.join([command, "d", "--seed", seed])) == CommandResult {
      exit_code: 2,
      stderr: "place-matcher: --seed: can't have an invisible character (see --help)\n",
    }
  }
}

test "a zero-width space in the seed can't draw another lottery" with scenarios {
  in_folder(
    Folder("Oak,1,\n", "ann,1,Oak\n"),
    () => expect_invisible_seed_refused("spring\u{200b}"),
  )
}

test "a seed may have any character that is visible and safe to print, and no other" {
  for code in u32(0)..0xe2000 {
    char = Char.of(code) else continue
    is_refused = model.is_invisible(code) or char.is_unsafe_to_print()
    expect (Seed.of("a{char}b") is none) == is_refused
  }
}

test "an invisible character is called that, even if it's a control or the seed is blank"
    with scenarios {
  in_folder(Folder("Oak,1,\n", "ann,1,Oak\n"), () => {
    for (code, _) in model.invisible_ranges {
      char = Char.of(code) else panic("no range has a surrogate")
      expect_invisible_seed_refused("{char}")
      expect_invisible_seed_refused("{char}spring")
    }
  })
}

test "the office has to supply exactly one seed" with scenarios {
  in_folder(Folder("", ""), () => {
    expect run_command("match d --seed a").exit_code == 0
    refused = run_command(
      each(
        "match d",
        "match d --seed ''",
        "match d --seed ' '",
        "match d --seed 'a\r'",
        "match d --seed a --seed b",
      )
    )
    expect refused.exit_code == 2 and refused.stdout == "" and refused.stderr.contains("--seed")
  })
}

test "a seed that could break or reorder a line of a letter is refused" with scenarios {
  char = each("\n", "\u{1b}", "\u{85}", "\u{2028}", "\u{2029}", "\u{200e}", "\u{202e}")
  in_folder(Folder("Oak,1,\n", "ann,1,Oak\n"), () => {
    refused =
      run_command(shlex.join([each("match", "explain", "waitlist"), "d", "--seed=a{char}b"]))
    expect refused.exit_code == 2 and refused.stdout == "" and refused.stderr.contains("--seed")
  })
}

fn folder_for(town: model.Town) -> Folder {
  model.Files { schools, choices, priorities, twins } = model.shuffled_files(town, 1)
  Folder { schools, choices, priorities, twins }
}

// Runs every command in the town's folder, and expects just what the model prints for this seed.
fn expect_as_modeled(town: model.Town, seed: Str) {
  expected = model.printed(town, seed)
  exit_code: u8 = if expected.table.is_empty() { 1 } else { 0 }
  if not expected.mistakes.is_empty() {
    for command in ["match", "explain", "waitlist"] {
      refused = run_command(shlex.join([command, "d", "--seed={seed}"]))
      expect refused.exit_code == 2 and refused.stdout == ""
      messages = refused.stderr.lines().map(line => copy line[line.find_or_end('"')..])
      expect messages.sorted() == expected.mistakes
    }

    return
  }

  expect run_command(shlex.join(["match", "d", "--seed={seed}"]))
    == CommandResult { exit_code, stdout: expected.table, stderr: expected.notes + "\n" }
  expect run_command(shlex.join(["explain", "d", "--seed={seed}"])) == CommandResult {
    exit_code,
    stdout: expected.letters.join("\n---\n\n"),
    stderr: if exit_code == 0 { "" } else { expected.notes + "\n" },
  }

  expect run_command(shlex.join(["waitlist", "d", "--seed={seed}"])) == CommandResult {
    exit_code,
    stdout: expected.waiting,
    stderr: if exit_code == 0 { "" } else { expected.notes + "\n" },
  }
}

test "the seed is used exactly as given" with scenarios {
  family = model.Family { wishes: [:ash], groups: [] }
  town = model.Town { seats: [2; 4], families: List.filled(8, family) }
  seeds: List<Text> = [
    " spring",
    "spring ",
    "spring\u{a0}",
    "Spring  DRAW",
    "007",
    "-1",
    "a:b=c,\"d\"",
    "\u{e9}t\u{e9}",
    "e\u{301}te\u{301}",
    "long".repeat(100),
  ]
  in_folder(folder_for(town), () => for seed in seeds { expect_as_modeled(town, seed) })
}

test "every command prints what the model does" (number: u32, seed: Seed) with scenarios {
  set_time_limit(120s)
  town = model.crowded_town(number, has_twins: each(false, true))
  in_folder(folder_for(town), () => expect_as_modeled(town, seed))
}

test "output that is lost exits with 3" with scenarios {
  in_folder(Folder("Oak,1,\n", "ann,1,Oak\n"), () => {
    process = start_command("{each("match", "explain", "waitlist")} d --seed spring")
    process.close_output()
    expect process.wait_for_exit(1m) == 3
  })
}

test "explain writes to the families that are named, or else to all" with scenarios {
  in_folder(Folder("Oak,1,\n", "ann,1,Oak\nben,1,Oak\n"), () => {
    ann = run_command("explain d ann --seed spring").stdout
    ben = run_command("explain d ben --seed spring").stdout
    expect ann.starts_with("Result for ann: no seat") and ben.starts_with("Result for ben: a seat")
    expect run_command("explain d --seed spring") == CommandResult { stdout: "{ann}\n---\n\n{ben}" }
    expect run_command("explain d ben ann --seed spring").stdout == "{ben}\n---\n\n{ann}"
    id = each("al", "bea", "zed")
    expect run_command("explain d ann {id} --seed spring") == CommandResult {
      exit_code: 2,
      stderr: "place-matcher: the child \"{id}\" isn't in choices.csv\n",
    }
  })
}

test "nothing is explained if there is no match" with scenarios {
  in_folder(Folder("Oak,0,\n", "ann,1,Oak\n", "Oak,ann,sibling\n"), () => {
    refused = run_command("explain d ann --seed spring")
    expect refused.exit_code == 1 and refused == run_command("match d --seed spring")
  })
}

// The district in example/.
pub const example = Folder(
  "Elm,2,walk zone\nMaple,2,\nOak,2,staff; walk zone\n",
  "ann,1,Oak\nann,2,Elm\nann,3,Maple\nben,1,Oak\nben,2,Elm\ncy,1,Elm\ncy,2,Oak\ndee,1,Oak\n"
    + "eve,1,Oak\neve,2,Maple\nfinn,1,Oak\nfinn,2,Elm\ngus,1,Oak\n",
  "Oak,dee,sibling\nOak,eve,staff\nOak,ann,walk zone\nElm,cy,walk zone\nMaple,gus,sibling\n",
)

// The example, with gus in a group of Maple's own and not among its siblings.
fn gus_in(group: Str) -> Folder {
  Folder {
    ..example,
    schools: example.schools.replace("Maple,2,", "Maple,2,staff; {group}"),
    priorities: example.priorities.replace("gus,sibling", "gus,{group}"),
  }
}

test "a school's own group for siblings can't leave one without a seat" with scenarios {
  group = each("sibling enrolled", "Has Siblings enrolled")
  in_folder(gus_in(group), () => {
    expect_all_to_refuse(
      "schools.csv:3: leave out or rename \"{group}\": the guarantee's group is \"sibling\", "
        + "which every school has, and any other needs a name without that word"
    )
  })
}

test "a group called brothers is accepted, and guarantees nothing" with scenarios {
  in_folder(gus_in("brothers"), () => {
    expect run_command("match d --seed spring").stdout.lines().last() == "gus,,,,7"
  })
}

test "a waiting list goes by group, and then by lottery number" with scenarios {
  in_folder(example, () => {
    expect run_command("waitlist d --seed spring") == CommandResult {
      stdout: """
        school,position,child,group,lottery
        Elm,1,ben,,2
        Elm,2,ann,,6
        Oak,1,ann,walk zone,6
        Oak,2,finn,,1
        Oak,3,ben,,2
        Oak,4,gus,,7

        """,
    }
  })
}

test "a school with no seats has a waiting list, whose cells can't run as formulas" with scenarios {
  folder =
    Folder("\"Oak, North\",0,@home\n", "=1+1,1,\"Oak, North\"\n", "\"Oak, North\",=1+1,@home\n")
  in_folder(folder, () => {
    expect run_command("waitlist d --seed spring").stdout.lines()[1..]
      == [`"Oak, North","1","'=1+1","'@home","1"`]
  })
}

pub const first_table: Str = """
  child,school,choice,group,lottery
  ann,Maple,3,,6
  ben,,,,2
  cy,Elm,1,walk zone,3
  dee,Oak,1,sibling,5
  eve,Oak,1,staff,4
  finn,Elm,2,,1
  gus,Maple,unranked,sibling,7

  """

const second_table: Str = """
  child,school,choice,group,lottery,was
  ann,Oak,1,walk zone,6,Maple
  ben,,,,2,
  cy,Elm,1,walk zone,3,Elm
  dee,Oak,1,sibling,5,Oak
  eve,,withdrawn,,4,Oak
  finn,Elm,2,,1,Elm
  gus,Maple,unranked,sibling,7,Maple
  hal,Maple,1,,8,
  ivy,,,,9,

  """

// Since the example's first round, eve has withdrawn, and hal and ivy have applied.
pub const second_round = Folder {
  schools: example.schools + "Ash,0,\n",
  choices: example.choices + "ivy,1,Ash\nivy,2,Elm\nivy,3,Maple\nhal,1,Maple\n",
  priorities: example.priorities + "Elm,ivy,walk zone\n",
  withdrawn: "child\neve\n",
  last: first_table,
}

// Now jo has applied too, with a sibling at Oak.
const third_round = Folder {
  schools: second_round.schools,
  choices: second_round.choices + "jo,1,Elm\njo,2,Oak\n",
  priorities: second_round.priorities + "Oak,jo,sibling\n",
  withdrawn: "child\n",
  last: second_table,
}

test "a freed seat is filled, and a late child of higher priority takes no held one"
    with scenarios {
  in_folder(second_round, () => {
    expect run_command("match d --seed spring --after last.csv")
      == CommandResult { stdout: second_table, stderr: "Placed 6 of 8 children.\n" }
    expect run_command("waitlist d --seed spring --after last.csv") == CommandResult {
      stdout: """
        school,position,child,group,lottery
        Ash,1,ivy,,9
        Elm,1,ivy,walk zone,9
        Elm,2,ben,,2
        Maple,1,ivy,,9
        Oak,1,finn,,1
        Oak,2,ben,,2
        Oak,3,gus,,7

        """,
    }
  })
}

test "a third round reads the second's table, and its withdrawals last" with scenarios {
  schools = third_round.schools.replace("Oak,2,", "Oak,3,")
  in_folder(Folder { ..third_round, schools, withdrawn: "child\ndee\ndee\n" }, () => {
    expect run_command("match d --seed spring --after last.csv") == CommandResult {
      stdout: """
        child,school,choice,group,lottery,was
        ann,Oak,1,walk zone,6,Oak
        ben,,,,2,
        cy,Elm,1,walk zone,3,Elm
        dee,,withdrawn,,5,Oak
        eve,,withdrawn,,4,
        finn,Oak,1,,1,Elm
        gus,Maple,unranked,sibling,7,Maple
        hal,Maple,1,,8,Maple
        ivy,Elm,2,walk zone,9,
        jo,Oak,2,sibling,10,

        """,
      stderr: "Placed 7 of 8 children.\n",
    }
  })
}

test "a late sibling can't take a held seat, and a sibling who holds one counts once"
    with scenarios {
  in_folder(third_round, () => {
    command = each("match", "explain", "waitlist")
    expect run_command("{command} d --seed spring --after last.csv") == CommandResult {
      exit_code: 1,
      stderr: """
        No match is issued, because the quotas can't cover the held seats and sibling guarantees.
          Oak is 1 seat short: it has 2 and needs 3.

        """,
    }
  })
}

test "a held school that has left the child's list is refused, in the file as it was named"
    with scenarios {
  choices = example.choices.replace("cy,1,Elm\ncy,2,Oak\n", "cy,1,Oak\n")
  in_folder(Folder { ..example, choices, withdrawn: "child\n" }, () => {
    name = each("last.csv", "d/round 1.csv")
    write_file(name, first_table)
    expect_all_to_refuse(
      "{name}:4: \"cy\" holds a seat at \"Elm\", which isn't on their list",
      "--after '{name}'",
    )
  })
}

test "withdrawn.csv is needed with --after, and only then" with scenarios {
  in_folder(example, () => {
    expect run_command("match d --seed spring").stdout == first_table

    write_file("last.csv", first_table)
    expect_all_to_refuse(
      `place-matcher: "d/withdrawn.csv": no such file or folder`,
      "--after last.csv",
    )

    write_file("d/withdrawn.csv", "child\neve\nBen\n")
    expect_all_to_refuse(
      `withdrawn.csv:3: the child "Ben" isn't in choices.csv`,
      "--after last.csv",
    )
    expect_all_to_refuse(`place-matcher: "lost.csv": no such file or folder`, "--after lost.csv")
  })
}

const needs_after: Text =
  "place-matcher: the folder has withdrawn.csv, which is for a later round: "
    + "give --after FILE, with the last round's table"

test "forgetting --after can't offer a withdrawn child a seat, whatever withdrawn.csv has"
    with scenarios {
  withdrawn = each("child\neve\n", "child\n", "", "\"\u{0}")
  in_folder(Folder { ..example, withdrawn }, () => expect_all_to_refuse(needs_after))
}

test "a table with no child's row can't take everybody's seat away" with scenarios {
  in_folder(second_round, () => {
    write_file("round 1.csv", "child,school,choice,group,lottery" + each("", "\n", "\n,,,,\n\n"))
    expect_all_to_refuse(
      "round 1.csv:1: there is no child's row, so this isn't the last round's table",
      "--after 'round 1.csv'",
    )
  })
}

test "a column beside the child in withdrawn.csv can't cost them every seat" with scenarios {
  (text, line) = each(
    ("child,withdrawn\nann,no\neve,yes\n", 1),
    ("child,school\neve,Maple\n", 1),
    ("child,\neve,\n", 1),
    ("child,note,note\n", 1),
    ("\n,\n,child\nno,ann\n", 3),
  )
  in_folder(Folder { ..second_round, withdrawn: text }, () => {
    expect_all_to_refuse(
      "withdrawn.csv:{line}: the only column has to be \"child\", "
        + "because each row withdraws a child from every school",
      "--after last.csv",
    )
  })
}

test "other files may have extra columns, and withdrawn.csv's may be in any case" with scenarios {
  folder = Folder {
    ..second_round,
    twins: "family,child,note,\n",
    withdrawn: "Child\r\neve\r\n",
    last: first_table.replace("\n", ",sent,\n"),
  }

  in_folder(folder, () => {
    expect run_command("match d --seed spring --after last.csv").stdout == second_table
  })
}

test "a later round's letters tell of withdrawals, held seats and waiting lists" with scenarios {
  in_folder(second_round, () => {
    expect run_command("explain d eve gus ann ivy --seed spring --after last.csv")
      == CommandResult {
        stdout: """
          Result for eve: withdrawn.

          ---

          Result for gus: a seat at Maple.

          Choice 1, Oak: no seat.
            Its seats went to children who held them or have higher priority.
            Your child is in no priority group there.
            Your child is number 3 on its waiting list.
          Added for a sibling, Maple: seat offered.
            Your child keeps this seat from the last round.

          Your child's lottery number is 7 of 9. Within a group, lower numbers go first.
          It is kept from the last round.

          ---

          Result for ann: a seat at Oak.

          Choice 1, Oak: seat offered.
            Your child is in the group "walk zone" there.
          Choice 2, Elm: not needed.
          Choice 3, Maple: not needed.

          Your child's lottery number is 6 of 9. Within a group, lower numbers go first.
          It is kept from the last round.

          ---

          Result for ivy: no seat at any school that you ranked.

          Choice 1, Ash: no seat.
            The school has no seats to offer.
            Your child is number 1 on its waiting list.
          Choice 2, Elm: no seat.
            Its seats went to children who held them or have higher priority.
            Your child is in the group "walk zone" there.
            Your child is number 1 on its waiting list.
          Choice 3, Maple: no seat.
            Its seats went to children who held them or have higher priority.
            Your child is in no priority group there.
            Your child is number 1 on its waiting list.

          Your child's lottery number is 9 of 9. Within a group, lower numbers go first.
          Late applicants come last, in the order of their tickets. Yours is the SHA-256 of "spring:ivy":
            a69ea1af43ab9f443de5d05277ebea90e90cd132a293407dc40dcceb0ea3c6ba

          """,
      }
  })
}

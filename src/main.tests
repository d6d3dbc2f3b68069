// Runs the real main on a simulated machine. This file has the shared helpers, a first round's
// commands and the seed. Bad input, later rounds and twins each have a file in scenes/.
import shlex
import server/scenarios { CommandResult, run_command, start_command, write_file }
import ./model

// The whole text of each file in the folder d, and of last.csv beside it.
pub data Folder {
  schools: Text,
  choices: Text,
  priorities: Text = "school,child,group\n",
  twins: Text? = none,
  withdrawn: Text? = none,
  last: Text? = none,
}

// Takes the rows below the usual headers.
pub fn Folder.new(schools: Str, choices: Str, priorities: Str = "") -> Folder {
  Folder {
    schools: "school,seats,groups\n{schools}",
    choices: "child,rank,school\n{choices}",
    priorities: "school,child,group\n{priorities}",
  }
}

// With the seed "spring", the tickets go finn, ben, cy, eve, dee, ann, gus.
pub fn in_folder(folder: Folder, scene: fn()) {
  scenarios.run(main, autostart: false, () => {
    write_file("d/schools.csv", folder.schools)
    write_file("d/choices.csv", folder.choices)
    write_file("d/priorities.csv", folder.priorities)
    if folder.twins is some(text) { write_file("d/twins.csv", text) }
    if folder.withdrawn is some(text) { write_file("d/withdrawn.csv", text) }
    if folder.last is some(text) { write_file("last.csv", text) }
    scene()
  })
}

pub fn expect_all_to_refuse(message: Str, options: Str = "") {
  for command in ["match", "explain", "waitlist"] {
    expect run_command("{command} d --seed spring {options}")
      == CommandResult { exit_code: 2, stderr: "{message}\n" }
  }
}

// The district in example/.
pub const example = Folder(
  "Elm,2,walk zone\nMaple,2,\nOak,2,staff; walk zone\n",
  "ann,1,Oak\nann,2,Elm\nann,3,Maple\nben,1,Oak\nben,2,Elm\ncy,1,Elm\ncy,2,Oak\ndee,1,Oak\n"
    + "eve,1,Oak\neve,2,Maple\nfinn,1,Oak\nfinn,2,Elm\ngus,1,Oak\n",
  "Oak,dee,sibling\nOak,eve,staff\nOak,ann,walk zone\nElm,cy,walk zone\nMaple,gus,sibling\n",
)

// What `match` prints for the example, with the seed "spring".
pub const first_table: Str = """
  child,school,choice,group,lottery
  ann,Maple,3,,6
  ben,,,,2
  cy,Elm,1,walk zone,3
  dee,Oak,1,sibling,5
  eve,Oak,1,staff,4
  finn,Elm,2,,1
  gus,Maple,unranked,sibling,7

  """

// Ash has no seats, and ann has a sibling at Yew, which the family didn't rank.
pub const three_children = Folder(
  "Ash,0,\nOak,1,staff; near\nYew,1,\n",
  "ann,1,Ash\nann,2,Oak\nben,1,Oak\ncy,1,Oak\ncy,2,Yew\n",
  "Oak,cy,staff\nOak,ann,near\nYew,ann,sibling\n",
)

// The match

test "the match has a row for each child" with scenarios {
  choices = "ann,1,Oak\nben,1,Oak\nben,2,Elm\ncy,1,Elm\ndee,1,Oak\n"
  folder = Folder("Oak,1,staff\nElm,1,\nAsh,1,\n", choices, "Oak,ann,staff\nAsh,dee,sibling\n")
  in_folder(folder, () => {
    expect run_command("match d --seed spring") == CommandResult {
      stdout: """
        child,school,choice,group,lottery
        ann,Oak,1,staff,4
        ben,Elm,2,,1
        cy,,,,2
        dee,Ash,unranked,sibling,3

        """,
      stderr: "Placed 3 of 4 children.\n",
    }
  })
}

test "quotas that can't cover the guarantees are named, and there is no match" with scenarios {
  choices = "ann,1,Oak\nben,1,Oak\ncy,1,Oak\ndee,1,Elm\n"
  priorities = "Oak,ann,sibling\nOak,ben,sibling\nOak,cy,sibling\nElm,dee,sibling\n"
  in_folder(Folder("Oak,1,\nElm,0,\nAsh,9,\n", choices, priorities), () => {
    expect run_command("match d --seed spring") == CommandResult {
      exit_code: 1,
      stderr: """
        No match is issued, because the quotas can't cover the sibling guarantees.
          Elm is 1 seat short: it has 0 and needs 1.
          Oak is 2 seats short: it has 1 and needs 3.

        """,
    }
  })
}

test "a shortfall counts the siblings who miss a school that they prefer" with scenarios {
  folder = Folder(
    "Oak,1,\nElm,0,\nAsh,1,\n",
    "ann,1,Oak\nben,1,Ash\nben,2,Oak\ncy,1,Oak\ndee,1,Elm\neve,1,Ash\n",
    "Oak,ann,sibling\nOak,ben,sibling\nOak,cy,sibling\nElm,dee,sibling\nOak,eve,sibling\n",
  )
  in_folder(folder, () => {
    expect run_command("match d --seed spring") == CommandResult {
      exit_code: 1,
      stderr: """
        No match is issued, because the quotas can't cover the sibling guarantees.
          Elm is 1 seat short: it has 0 and needs 1.
          Oak is 2 seats short: it has 1 and needs 3.

        """,
    }
  })
}

test "guarantees that fit only because one isn't used are pointed out" with scenarios {
  folder =
    Folder("Oak,1,\nElm,1,\n", "ann,1,Oak\nben,1,Elm\n", "Oak,ann,sibling\nOak,ben,sibling\n")
  in_folder(folder, () => {
    expect run_command("match d --seed spring") == CommandResult {
      stdout: "child,school,choice,group,lottery\nann,Oak,1,sibling,2\nben,Elm,1,,1\n",
      stderr: "Placed 2 of 2 children.\nNote: Oak has 2 sibling guarantees for 1 seat, "
        + "and relies on children getting a school that they prefer.\n",
    }
  })
}

test "a name is quoted if it has to be, and can't run as a formula" with scenarios {
  in_folder(Folder("\"Oak, North\",1,\n", "=1+1,1,\"Oak, North\"\n"), () => {
    expect run_command("match d --seed spring").stdout.lines()[1]
      == `"'=1+1","Oak, North","1","","1"`
  })
}

// Letters

test "explain writes to the families that are named, or else to all" with scenarios {
  in_folder(Folder("Oak,1,\n", "ann,1,Oak\nben,1,Oak\n"), () => {
    ann = run_command("explain d ann --seed spring").stdout
    ben = run_command("explain d ben --seed spring").stdout
    expect ann.starts_with("Result for ann: no seat") and ben.starts_with("Result for ben: a seat")
    expect run_command("explain d --seed spring") == CommandResult { stdout: "{ann}\n---\n\n{ben}" }
    expect run_command("explain d ben ann --seed spring").stdout == "{ben}\n---\n\n{ann}"
    id = each("al", "bea", "zed")
    expect run_command("explain d ann {id} --seed spring") == CommandResult {
      exit_code: 2,
      stderr: "place-matcher: the child \"{id}\" isn't in choices.csv\n",
    }
  })
}

test "the letters give a reason for each school, and an id has to match in case" with scenarios {
  in_folder(three_children, () => {
    expect run_command("explain d --seed spring") == CommandResult {
      stdout: """
        Result for ann: a seat at Yew.

        Choice 1, Ash: no seat.
          The school has no seats to offer.
        Choice 2, Oak: no seat.
          The school filled its 1 seat with children of higher priority.
          Your child is in the group "near" there.
          The last child admitted is in the group "staff", which comes earlier.
        Added for a sibling, Yew: seat offered.
          A sibling is enrolled there, so it is guaranteed.

        Your child's lottery number is 3 of 3. Within a group, lower numbers go first.
        The numbers follow the order of the tickets. Yours is the SHA-256 of "spring:ann":
          e631dfc8f5b122bc66596faca482bb1c1466fd1ff339a26e75e9564407f44768

        ---

        Result for ben: no seat at any school that you ranked.

        Choice 1, Oak: no seat.
          The school filled its 1 seat with children of higher priority.
          Your child is in no priority group there.
          The last child admitted is in the group "staff", which comes earlier.

        Your child's lottery number is 1 of 3. Within a group, lower numbers go first.
        The numbers follow the order of the tickets. Yours is the SHA-256 of "spring:ben":
          1b2441b9853ba2b60639b416329aff336952b662e95c3ac58182c58305e4e667

        ---

        Result for cy: a seat at Oak.

        Choice 1, Oak: seat offered.
          Your child is in the group "staff" there.
        Choice 2, Yew: not needed.

        Your child's lottery number is 2 of 3. Within a group, lower numbers go first.
        The numbers follow the order of the tickets. Yours is the SHA-256 of "spring:cy":
          7af1ae3a24e9f804a3007eb66b8125f877459f886116f17ad168c5604efe6e01

        """,
    }

    expect run_command("explain d ann Ben --seed spring") == CommandResult {
      exit_code: 2,
      stderr: "place-matcher: the child \"Ben\" isn't in choices.csv\n",
    }
  })
}

test "nothing is explained if there is no match" with scenarios {
  in_folder(Folder("Oak,0,\n", "ann,1,Oak\n", "Oak,ann,sibling\n"), () => {
    refused = run_command("explain d ann --seed spring")
    expect refused.exit_code == 1 and refused == run_command("match d --seed spring")
  })
}

// Waiting lists

test "a waiting list goes by group, and then by lottery number" with scenarios {
  in_folder(example, () => {
    expect run_command("waitlist d --seed spring") == CommandResult {
      stdout: """
        school,position,child,group,lottery
        Elm,1,ben,,2
        Elm,2,ann,,6
        Oak,1,ann,walk zone,6
        Oak,2,finn,,1
        Oak,3,ben,,2
        Oak,4,gus,,7

        """,
    }
  })
}

test "a school with no seats has a waiting list, whose cells can't run as formulas" with scenarios {
  folder =
    Folder("\"Oak, North\",0,@home\n", "=1+1,1,\"Oak, North\"\n", "\"Oak, North\",=1+1,@home\n")
  in_folder(folder, () => {
    expect run_command("waitlist d --seed spring").stdout.lines()[1..]
      == [`"Oak, North","1","'=1+1","'@home","1"`]
  })
}

// All three commands

fn folder_for(town: model.Town) -> Folder {
  model.Files { schools, choices, priorities, twins } = model.shuffled_files(town, 1)
  Folder { schools, choices, priorities, twins }
}

// Runs every command in the town's folder, and expects just what the model prints for this seed.
fn expect_as_modeled(town: model.Town, seed: Str) {
  expected = model.printed(town, seed)
  exit_code: u8 = if expected.table.is_empty() { 1 } else { 0 }
  if not expected.mistakes.is_empty() {
    for command in ["match", "explain", "waitlist"] {
      refused = run_command(shlex.join([command, "d", "--seed={seed}"]))
      expect refused.exit_code == 2 and refused.stdout == ""
      messages = refused.stderr.lines().map(line => copy line[line.find_or_end('"')..])
      expect messages.sorted() == expected.mistakes
    }

    return
  }

  expect run_command(shlex.join(["match", "d", "--seed={seed}"]))
    == CommandResult { exit_code, stdout: expected.table, stderr: expected.notes + "\n" }
  expect run_command(shlex.join(["explain", "d", "--seed={seed}"])) == CommandResult {
    exit_code,
    stdout: expected.letters.join("\n---\n\n"),
    stderr: if exit_code == 0 { "" } else { expected.notes + "\n" },
  }

  expect run_command(shlex.join(["waitlist", "d", "--seed={seed}"])) == CommandResult {
    exit_code,
    stdout: expected.waiting,
    stderr: if exit_code == 0 { "" } else { expected.notes + "\n" },
  }
}

test "every command prints what the model does" (number: u32, seed: Seed) with scenarios {
  set_time_limit(120s)
  town = model.crowded_town(number, has_twins: each(false, true))
  in_folder(folder_for(town), () => expect_as_modeled(town, seed))
}

test "output that is lost exits with 3" with scenarios {
  in_folder(Folder("Oak,1,\n", "ann,1,Oak\n"), () => {
    process = start_command("{each("match", "explain", "waitlist")} d --seed spring")
    process.close_output()
    expect process.wait_for_exit(1m) == 3
  })
}

// The seed

test "the office has to supply exactly one seed" with scenarios {
  in_folder(Folder("", ""), () => {
    expect run_command("match d --seed a").exit_code == 0
    refused = run_command(
      each(
        "match d",
        "match d --seed ''",
        "match d --seed ' '",
        "match d --seed 'a\r'",
        "match d --seed a --seed b",
      )
    )
    expect refused.exit_code == 2 and refused.stdout == "" and refused.stderr.contains("--seed")
  })
}

test "the seed is used exactly as given" with scenarios {
  applicant = model.Applicant { wishes: [:ash], groups: [] }
  town = model.Town { seats: [2; 4], applicants: List.filled(8, applicant) }
  seeds: List<Text> = [
    " spring",
    "spring ",
    "spring\u{a0}",
    "Spring  DRAW",
    "007",
    "-1",
    "a:b=c,\"d\"",
    "\u{e9}t\u{e9}",
    "e\u{301}te\u{301}",
    "long".repeat(100),
  ]
  in_folder(folder_for(town), () => for seed in seeds { expect_as_modeled(town, seed) })
}

test "a seed may have any character that is visible and safe to print, and no other" {
  for code in u32(0)..0xe2000 {
    char = Char.of(code) else continue
    is_refused = model.is_invisible(code) or char.is_unsafe_to_print()
    expect (Seed.of("a{char}b") is none) == is_refused
  }
}

test "a seed that could break or reorder a line of a letter is refused" with scenarios {
  char = each("\n", "\u{1b}", "\u{85}", "\u{2028}", "\u{2029}", "\u{200e}", "\u{202e}")
  in_folder(Folder("Oak,1,\n", "ann,1,Oak\n"), () => {
    refused =
      run_command(shlex.join([each("match", "explain", "waitlist"), "d", "--seed=a{char}b"]))
    expect refused.exit_code == 2 and refused.stdout == "" and refused.stderr.contains("--seed")
  })
}

fn expect_invisible_seed_refused(seed: Str) {
  for command in ["match", "explain", "waitlist"] {
    expect run_command(shlex.join([command, "d", "--seed", seed])) == CommandResult {
      exit_code: 2,
      stderr: "place-matcher: --seed: can't have an invisible character (see --help)\n",
    }
  }
}

test "a zero-width space in the seed can't draw another lottery" with scenarios {
  in_folder(
    Folder("Oak,1,\n", "ann,1,Oak\n"),
    () => expect_invisible_seed_refused("spring\u{200b}"),
  )
}

test "an invisible character is called that, even if it's a control or the seed is blank"
    with scenarios {
  in_folder(Folder("Oak,1,\n", "ann,1,Oak\n"), () => {
    for (code, _) in model.invisible_ranges {
      char = Char.of(code) else panic("no range has a surrogate")
      expect_invisible_seed_refused("{char}")
      expect_invisible_seed_refused("{char}spring")
    }
  })
}

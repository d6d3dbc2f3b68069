// Runs the real main on folders that have a twins.csv.
import server/scenarios { CommandResult, run_command, write_file }
import ../main { Folder, example, expect_all_to_refuse, first_table, in_folder }
import ./later_rounds { second_round }

// Six children who all want Oak and then Elm, of whom ann and ben are twins.
const six_children = Folder {
  schools: "school,seats,groups\nElm,2,\nOak,3,zone\n",
  choices: "child,rank,school\nann,1,Oak\nann,2,Elm\nben,1,Oak\nben,2,Elm\ncy,1,Oak\ncy,2,Elm\n"
    + "dee,1,Oak\ndee,2,Elm\neve,1,Oak\neve,2,Elm\nfinn,1,Oak\nfinn,2,Elm\n",
  twins: "family,child\nLee,ann\nLee,ben\n",
}

const twins_table: Str = """
  child,school,choice,group,lottery
  ann,Oak,1,,3
  ben,Oak,1,,2
  cy,Elm,2,,4
  dee,,,,6
  eve,Elm,2,,5
  finn,Oak,1,,1

  """

test "a twin comes straight after the one with the lower ticket" with scenarios {
  in_folder(six_children, () => {
    expect run_command("match d --seed spring")
      == CommandResult { stdout: twins_table, stderr: "Placed 5 of 6 children.\n" }
  })
}

test "triplets are numbered together too, and each has their own groups" with scenarios {
  folder = Folder {
    ..six_children,
    priorities: "school,child,group\nOak,ann,zone\n",
    twins: "child,family\nann,Roy\neve,Kim\ndee,Roy\nfinn,Kim\nben,Roy\n",
  }

  in_folder(folder, () => {
    expect run_command("match d --seed spring") == CommandResult {
      stdout: """
        child,school,choice,group,lottery
        ann,Oak,1,zone,5
        ben,Elm,2,,3
        cy,,,,6
        dee,Elm,2,,4
        eve,Oak,1,,2
        finn,Oak,1,,1

        """,
      stderr: "Placed 5 of 6 children.\n",
    }

    expect run_command("waitlist d --seed spring") == CommandResult {
      stdout: """
        school,position,child,group,lottery
        Elm,1,cy,,6
        Oak,1,ben,,3
        Oak,2,dee,,4
        Oak,3,cy,,6

        """,
    }
  })
}

test "a letter says how twins are numbered, whether it's a twin's or not" with scenarios {
  in_folder(six_children, () => {
    expect run_command("explain d ann cy --seed spring") == CommandResult {
      stdout: """
        Result for ann: a seat at Oak.

        Choice 1, Oak: seat offered.
          Your child is in no priority group there.
        Choice 2, Elm: not needed.

        Your child's lottery number is 3 of 6. Within a group, lower numbers go first.
        The numbers follow the order of the tickets. Yours is the SHA-256 of "spring:ann":
          e631dfc8f5b122bc66596faca482bb1c1466fd1ff339a26e75e9564407f44768
        Twins are numbered together, at the place of their lowest ticket.

        ---

        Result for cy: a seat at Elm.

        Choice 1, Oak: no seat.
          The school filled its 3 seats with children of higher priority.
          Your child is in no priority group there.
          So is the last child admitted, whose lottery number is 3.
        Choice 2, Elm: seat offered.
          Your child is in no priority group there.

        Your child's lottery number is 4 of 6. Within a group, lower numbers go first.
        The numbers follow the order of the tickets. Yours is the SHA-256 of "spring:cy":
          7af1ae3a24e9f804a3007eb66b8125f877459f886116f17ad168c5604efe6e01
        Twins are numbered together, at the place of their lowest ticket.

        """,
    }
  })
}

// Reading twins.csv

test "a twins.csv with only its header changes nothing" with scenarios {
  after = each("", "--after last.csv")
  command = "{each("match", "explain", "waitlist")} d --seed spring {after}"
  first_round = Folder { ..second_round, withdrawn: none, last: none }
  in_folder(if after.is_empty() { first_round } else { second_round }, () => {
    without = run_command(command)
    write_file("d/twins.csv", "family,child\n")
    expect without.exit_code == 0 and run_command(command) == without
  })
}

test "a twins.csv that can't be read isn't taken for a missing one" with scenarios {
  in_folder(Folder { ..six_children, twins: none }, () => {
    write_file("d/twins.csv", concat(["family,child\nZo", [0xeb], ",ann\n"]))
    expect_all_to_refuse(`place-matcher: "d/twins.csv": it isn't UTF-8 text`)
    write_file("d/twins.csv", "")
    expect_all_to_refuse(
      "twins.csv:1: the column \"family\" is missing\ntwins.csv:1: the column \"child\" is missing"
    )
  })
}

test "mistakes in twins.csv are refused, after priorities.csv's and before a later round's"
    with scenarios {
  (row, message) = each(
    ("Lee,zed", `twins.csv:4: the child "zed" isn't in choices.csv`),
    ("Roy,cy\nRoy,dee\nRoy,ann", `twins.csv:6: "ann" is already on line 2`),
    ("lee,cy", `twins.csv:4: the family "lee" has only one child`),
  )
  in_folder(Folder { ..six_children, twins: "family,child\nLee,ann\nLee,ben\n{row}\n" }, () => {
    expect_all_to_refuse(message)
    expect_all_to_refuse(message, "--after lost.csv")
    write_file("d/priorities.csv", "school,child,group\nOak,al,zone\n")
    expect_all_to_refuse(`priorities.csv:2: the child "al" isn't in choices.csv`)
  })
}

// Twins in a later round

// Since `twins_table`, eve has withdrawn and three have applied, whose tickets go hal, ivy, gus.
const nine_children = Folder {
  schools: "school,seats,groups\nElm,4,\nOak,3,zone\n",
  choices: six_children.choices + "gus,1,Elm\nhal,1,Elm\nivy,1,Elm\n",
  withdrawn: "child\neve\n",
  last: twins_table,
}

// The round after the example's first, in which finn drew 1 and gus 7, before anybody applies late.
const unchanged_round = Folder { ..example, withdrawn: "child\n", last: first_table }

const late_twins_lines: Text = "A twin's number from the last round can't change. "
  + "If it was the last number, a new twin comes straight after it.\n"
  + "Otherwise only twins who are new in this round are numbered together, "
  + "at the place of their lowest ticket.\n"

test "late twins are numbered together, and only a letter with a ticket says so" with scenarios {
  twins = "family,child\nLee,ann\nLee,ben\nRoy,gus\nRoy,hal\n"
  in_folder(Folder { ..nine_children, twins }, () => {
    expect run_command("match d --seed spring --after last.csv") == CommandResult {
      stdout: """
        child,school,choice,group,lottery,was
        ann,Oak,1,,3,Oak
        ben,Oak,1,,2,Oak
        cy,Elm,2,,4,Elm
        dee,Elm,2,,6,
        eve,,withdrawn,,5,Elm
        finn,Oak,1,,1,Oak
        gus,Elm,1,,8,
        hal,Elm,1,,7,
        ivy,,,,9,

        """,
      stderr: "Placed 7 of 8 children.\n",
    }

    (id, ending) = each(
      ("ann", "It is kept from the last round.\n"),
      ("eve", "Result for eve: withdrawn.\n"),
      ("gus", late_twins_lines),
      ("ivy", late_twins_lines),
    )
    text = run_command("explain d {id} --seed spring --after last.csv").stdout
    expect "\n{text}".ends_with("\n{ending}")
  })
}

test "no number from the last round changes to bring twins together" with scenarios {
  // The numbers are gus's, hal's and ivy's.
  (rows, late) = each(
    ("Lee,finn\nLee,dee\n", "9 7 8"),
    ("Lee,finn\nLee,gus\n", "9 7 8"),
    ("Lee,eve\nLee,gus\nLee,ivy\n", "9 7 8"),
    ("Lee,finn\nLee,gus\nLee,hal\n", "8 7 9"),
    ("Lee,dee\nLee,gus\n", "7 8 9"),  // There is room after dee, who has the highest number.
  )
  in_folder(Folder { ..nine_children, twins: "family,child\n{rows}" }, () => {
    lines = run_command("match d --seed spring --after last.csv").stdout.lines()
    expect lines[1..].map(line => copy line.split(',').list()[4]).join(" ") == "3 2 4 6 5 1 {late}"
  })
}

test "a late twin isn't told that they are numbered with a twin from the last round"
    with scenarios {
  choices = example.choices + "hal,1,Oak\n"
  in_folder(Folder { ..unchanged_round, choices, twins: "family,child\nF1,finn\nF1,hal\n" }, () => {
    expect run_command("explain d hal --seed spring --after last.csv") == CommandResult {
      stdout: """
        Result for hal: no seat at any school that you ranked.

        Choice 1, Oak: no seat.
          Its seats went to children who held them or have higher priority.
          Your child is in no priority group there.
          Your child is number 5 on its waiting list.

        Your child's lottery number is 8 of 8. Within a group, lower numbers go first.
        Late applicants come last, in the order of their tickets. Yours is the SHA-256 of "spring:hal":
          2ab63ff653639d0fa9815069d143d3d696bae8002cc5d76c8523f2dfc12a9a61
        {late_twins_lines}
        """,
    }

    expect run_command("explain d finn --seed spring --after last.csv").stdout.ends_with(
      "is 1 of 8. Within a group, lower numbers go first.\nIt is kept from the last round.\n"
    )
  })
}

test "the late twin of the last number, and the child whom they pass, are both told why"
    with scenarios {
  choices = example.choices + "hal,1,Maple\nivy,1,Maple\njo,1,Maple\n"
  in_folder(Folder { ..unchanged_round, choices, twins: "family,child\nF1,gus\nF1,jo\n" }, () => {
    (id, number) = each(("jo", 8), ("hal", 9))
    text = run_command("explain d {id} --seed spring --after last.csv").stdout
    expect text.contains("lottery number is {number} of 10.")
    expect text.ends_with("\n{late_twins_lines}")
  })
}

// Runs the real main with --after, and on folders that need it.
import server/scenarios { CommandResult, run_command, write_file }
import ../main { Folder, example, expect_all_to_refuse, first_table, in_folder, three_children }

// Since the example's first round, eve has withdrawn, and hal and ivy have applied.
pub const second_round = Folder {
  schools: example.schools + "Ash,0,\n",
  choices: example.choices + "ivy,1,Ash\nivy,2,Elm\nivy,3,Maple\nhal,1,Maple\n",
  priorities: example.priorities + "Elm,ivy,walk zone\n",
  withdrawn: "child\neve\n",
  last: first_table,
}

const second_table: Str = """
  child,school,choice,group,lottery,was
  ann,Oak,1,walk zone,6,Maple
  ben,,,,2,
  cy,Elm,1,walk zone,3,Elm
  dee,Oak,1,sibling,5,Oak
  eve,,withdrawn,,4,Oak
  finn,Elm,2,,1,Elm
  gus,Maple,unranked,sibling,7,Maple
  hal,Maple,1,,8,
  ivy,,,,9,

  """

// Now jo has applied too, with a sibling at Oak.
const third_round = Folder {
  schools: second_round.schools,
  choices: second_round.choices + "jo,1,Elm\njo,2,Oak\n",
  priorities: second_round.priorities + "Oak,jo,sibling\n",
  withdrawn: "child\n",
  last: second_table,
}

test "a freed seat is filled, and a late child of higher priority takes no held one"
    with scenarios {
  in_folder(second_round, () => {
    expect run_command("match d --seed spring --after last.csv")
      == CommandResult { stdout: second_table, stderr: "Placed 6 of 8 children.\n" }
    expect run_command("waitlist d --seed spring --after last.csv") == CommandResult {
      stdout: """
        school,position,child,group,lottery
        Ash,1,ivy,,9
        Elm,1,ivy,walk zone,9
        Elm,2,ben,,2
        Maple,1,ivy,,9
        Oak,1,finn,,1
        Oak,2,ben,,2
        Oak,3,gus,,7

        """,
    }
  })
}

test "a third round reads the second's table, and its withdrawals last" with scenarios {
  schools = third_round.schools.replace("Oak,2,", "Oak,3,")
  in_folder(Folder { ..third_round, schools, withdrawn: "child\ndee\ndee\n" }, () => {
    expect run_command("match d --seed spring --after last.csv") == CommandResult {
      stdout: """
        child,school,choice,group,lottery,was
        ann,Oak,1,walk zone,6,Oak
        ben,,,,2,
        cy,Elm,1,walk zone,3,Elm
        dee,,withdrawn,,5,Oak
        eve,,withdrawn,,4,
        finn,Oak,1,,1,Elm
        gus,Maple,unranked,sibling,7,Maple
        hal,Maple,1,,8,Maple
        ivy,Elm,2,walk zone,9,
        jo,Oak,2,sibling,10,

        """,
      stderr: "Placed 7 of 8 children.\n",
    }
  })
}

test "a late sibling can't take a held seat, and a sibling who holds one counts once"
    with scenarios {
  in_folder(third_round, () => {
    command = each("match", "explain", "waitlist")
    expect run_command("{command} d --seed spring --after last.csv") == CommandResult {
      exit_code: 1,
      stderr: """
        No match is issued, because the quotas can't cover the held seats and sibling guarantees.
          Oak is 1 seat short: it has 2 and needs 3.

        """,
    }
  })
}

test "a later round's letters tell of withdrawals, held seats and waiting lists" with scenarios {
  in_folder(second_round, () => {
    expect run_command("explain d eve gus ann ivy --seed spring --after last.csv")
      == CommandResult {
        stdout: """
          Result for eve: withdrawn.

          ---

          Result for gus: a seat at Maple.

          Choice 1, Oak: no seat.
            Its seats went to children who held them or have higher priority.
            Your child is in no priority group there.
            Your child is number 3 on its waiting list.
          Added for a sibling, Maple: seat offered.
            Your child keeps this seat from the last round.

          Your child's lottery number is 7 of 9. Within a group, lower numbers go first.
          It is kept from the last round.

          ---

          Result for ann: a seat at Oak.

          Choice 1, Oak: seat offered.
            Your child is in the group "walk zone" there.
          Choice 2, Elm: not needed.
          Choice 3, Maple: not needed.

          Your child's lottery number is 6 of 9. Within a group, lower numbers go first.
          It is kept from the last round.

          ---

          Result for ivy: no seat at any school that you ranked.

          Choice 1, Ash: no seat.
            The school has no seats to offer.
            Your child is number 1 on its waiting list.
          Choice 2, Elm: no seat.
            Its seats went to children who held them or have higher priority.
            Your child is in the group "walk zone" there.
            Your child is number 1 on its waiting list.
          Choice 3, Maple: no seat.
            Its seats went to children who held them or have higher priority.
            Your child is in no priority group there.
            Your child is number 1 on its waiting list.

          Your child's lottery number is 9 of 9. Within a group, lower numbers go first.
          Late applicants come last, in the order of their tickets. Yours is the SHA-256 of "spring:ivy":
            a69ea1af43ab9f443de5d05277ebea90e90cd132a293407dc40dcceb0ea3c6ba

          """,
      }
  })
}

// Reading withdrawn.csv

test "withdrawn.csv is needed with --after, and only then" with scenarios {
  in_folder(example, () => {
    expect run_command("match d --seed spring").stdout == first_table

    write_file("last.csv", first_table)
    expect_all_to_refuse(
      `place-matcher: "d/withdrawn.csv": no such file or folder`,
      "--after last.csv",
    )

    write_file("d/withdrawn.csv", "child\neve\nBen\n")
    expect_all_to_refuse(
      `withdrawn.csv:3: the child "Ben" isn't in choices.csv`,
      "--after last.csv",
    )
    expect_all_to_refuse(`place-matcher: "lost.csv": no such file or folder`, "--after lost.csv")
  })
}

const needs_after: Text =
  "place-matcher: the folder has withdrawn.csv, which is for a later round: "
    + "give --after FILE, with the last round's table"

test "forgetting --after can't offer a withdrawn child a seat, whatever withdrawn.csv has"
    with scenarios {
  withdrawn = each("child\neve\n", "child\n", "", "\"\u{0}")
  in_folder(Folder { ..example, withdrawn }, () => expect_all_to_refuse(needs_after))
}

test "a column beside the child in withdrawn.csv can't cost them every seat" with scenarios {
  (text, line) = each(
    ("child,withdrawn\nann,no\neve,yes\n", 1),
    ("child,school\neve,Maple\n", 1),
    ("child,\neve,\n", 1),
    ("child,note,note\n", 1),
    ("\n,\n,child\nno,ann\n", 3),
  )
  in_folder(Folder { ..second_round, withdrawn: text }, () => {
    expect_all_to_refuse(
      "withdrawn.csv:{line}: the only column has to be \"child\", "
        + "because each row withdraws a child from every school",
      "--after last.csv",
    )
  })
}

test "other files may have extra columns, and withdrawn.csv's may be in any case" with scenarios {
  folder = Folder {
    ..second_round,
    twins: "family,child,note,\n",
    withdrawn: "Child\r\neve\r\n",
    last: first_table.replace("\n", ",sent,\n"),
  }

  in_folder(folder, () => {
    expect run_command("match d --seed spring --after last.csv").stdout == second_table
  })
}

// Reading the last round's table

test "ids that look like formulas are read back, and so is a withdrawn child's closed school"
    with scenarios {
  folder = Folder {
    schools: "school,seats,groups\nOak,1,\nElm,1,\n",
    choices: "child,rank,school\n=1+1,1,Oak\n=1+1,2,Elm\n@al,1,Oak\nben,1,Elm\ncy,1,Oak\n"
      + "hal,1,Elm\nivy,1,Elm\n",
    withdrawn: "child\n@al\nben\nhal\n",
    last: """
      child,school,choice,group,lottery
      "'=1+1","Elm","2","","2"
      "'@al","Oak","1","","1"
      ben,Ash,1,,4
      cy,,,,3

      """,
  }

  in_folder(folder, () => {
    expect run_command("match d --seed june --after last.csv") == CommandResult {
      stdout: """
        child,school,choice,group,lottery,was
        "'=1+1","Oak","1","","2","Elm"
        "'@al","","withdrawn","","1","Oak"
        ben,,withdrawn,,4,Ash
        cy,,,,3,
        hal,,withdrawn,,5,
        ivy,Elm,1,,6,

        """,
      stderr: "Placed 2 of 3 children.\n",
    }
  })
}

test "every row of the table that has a mistake is reported" with scenarios {
  last = "child,school,choice,group,lottery\nann,Yew,unranked,sibling,3\nann,,,,2\nben,,,,3\n"
    + "cy,Oak,1,staff,0\nzed,,,,1\n"
  in_folder(Folder { ..three_children, withdrawn: "child\n", last }, () => {
    messages = """
      last.csv:3: "ann" is already on line 2
      last.csv:4: the lottery number 3 is already on line 2
      last.csv:5: "0" isn't a lottery number, such as 1 or 2
      last.csv:6: the child "zed" isn't in choices.csv
      """
    expect_all_to_refuse(messages, "--after last.csv")
  })
}

test "a table with no child's row can't take everybody's seat away" with scenarios {
  in_folder(second_round, () => {
    write_file("round 1.csv", "child,school,choice,group,lottery" + each("", "\n", "\n,,,,\n\n"))
    expect_all_to_refuse(
      "round 1.csv:1: there is no child's row, so this isn't the last round's table",
      "--after 'round 1.csv'",
    )
  })
}

test "a held school that has left the child's list is refused, in the file as it was named"
    with scenarios {
  choices = example.choices.replace("cy,1,Elm\ncy,2,Oak\n", "cy,1,Oak\n")
  in_folder(Folder { ..example, choices, withdrawn: "child\n" }, () => {
    name = each("last.csv", "d/round 1.csv")
    write_file(name, first_table)
    expect_all_to_refuse(
      "{name}:4: \"cy\" holds a seat at \"Elm\", which isn't on their list",
      "--after '{name}'",
    )
  })
}

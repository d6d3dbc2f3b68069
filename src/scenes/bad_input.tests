// Runs the real main on files that have mistakes, and on odd ones that it has to accept.
import server/scenarios { CommandResult, run_command, write_file }
import ../main { Folder, example, expect_all_to_refuse, in_folder, three_children }

test "bad input exits with 2, and there is no match" with scenarios {
  in_folder(Folder("Oak,1,\n", "ann,1,Elm\nben,x,Oak\n"), () => {
    expect run_command("match d --seed spring") == CommandResult {
      exit_code: 2,
      stderr: """
        choices.csv:2: the school "Elm" isn't in schools.csv
        choices.csv:3: "x" isn't a rank, such as 1 or 2

        """,
    }

    expect run_command("match x --seed spring") == CommandResult {
      exit_code: 2,
      stderr: "place-matcher: \"x/schools.csv\": no such file or folder\n",
    }
  })
}

test "the mistakes in several children's ranks are given in the order of their lines"
    with scenarios {
  choices = "child,rank,school\ncy,1,Oak\nben,2,Oak\nann,1,Oak\nann,1,Ash\ncy,2,Oak\n"
  in_folder(Folder { ..three_children, choices }, () => {
    expect_all_to_refuse("""
      choices.csv:3: "ben" has a choice 2 but no choice 1
      choices.csv:5: "ann" already has a choice 1, on line 4
      choices.csv:6: "cy" ranks "Oak" twice
      """)
  })
}

test "a row of priorities.csv is reported only for its first unknown name" with scenarios {
  priorities = "school,child,group\noak,ann,staff\nOak,al,Staff\nOak,ann,Staff\n"
  in_folder(Folder { ..three_children, priorities }, () => {
    expect_all_to_refuse("""
      priorities.csv:2: the school "oak" isn't in schools.csv
      priorities.csv:3: the child "al" isn't in choices.csv
      priorities.csv:4: "Oak" has no group "Staff", only sibling; staff; near
      """)
  })
}

// The rows of a later round's six files, each beginning with its header. They have no mistake.
fn rows_by_file(children: Int, groups: Int) -> Map<Text, List<Text>> {
  names = List.filled_by(groups, at => "score {at}").join(";")
  var files = Map<Text, List<Text>>()
  files["schools"] = ["school,seats,groups", "s0,{children},{names}", "s1,{children},{names}"]
  files["choices"] = ["child,rank,school"]
  files["priorities"] = ["school,child,group"]
  files["twins"] = ["family,child"]
  files["withdrawn"] = ["child"]
  files["last"] = ["child,school,choice,lottery"]
  for at in 0..children {
    files["choices"].append(["c{at},1,s{at % 2}", "late{at},1,s0"])
    files["priorities"].push("s{at % 2},c{at},score {at % groups}")
    files["twins"].push("Lee,c{at}")
    files["withdrawn"].push("late{at}")
    files["last"].push("c{at},s{at % 2},1,{at + 1}")
  }

  files
}

test "a slip all down any column is reported at every row, and the report grows only as the files do" (
  more_children: u8,
  more_groups: u8,
) with scenarios {
  set_time_limit(120s)
  (file, column) = each(
    ("schools", 1),
    ("choices", 1),
    ("choices", 2),
    ("priorities", 0),
    ("priorities", 1),
    ("priorities", 2),
    ("twins", 1),
    ("withdrawn", 0),
    ("last", 0),
    ("last", 1),
    ("last", 3),
  )
  var files = rows_by_file(20 + Int(more_children), 50 + Int(more_groups))
  for edit row in files[file][1..] {
    var cells = row.split(',').map(cell => copy cell)
    cells[column].add("X")
    row = cells.join(",")
  }

  folder = Folder {
    schools: files["schools"].join("\n"),
    choices: files["choices"].join("\n"),
    priorities: files["priorities"].join("\n"),
    twins: files["twins"].join("\n"),
    withdrawn: files["withdrawn"].join("\n"),
    last: files["last"].join("\n"),
  }

  in_folder(folder, () => {
    refused = run_command("match d --seed spring --after last.csv")
    messages = refused.stderr.lines()
    expect refused.exit_code == 2 and messages.size == files[file].size - 1
    for at, message in messages { expect message.contains("{file}.csv:{at + 2}: ") }

    // Besides what it quotes from the files, a message has at most 80 bytes of its own words.
    files_size = files.values().sum(rows => rows.join("\n").size)
    expect refused.stderr.size <= files_size + 80 * messages.size
  })
}

// Characters and quotes

test "a file that isn't UTF-8 is refused" with scenarios {
  in_folder(example, () => {
    write_file("d/choices.csv", concat(["child,rank,school\nzo", [0xeb], ",1,Oak\n"]))
    expect run_command("match d --seed spring") == CommandResult {
      exit_code: 2,
      stderr: "place-matcher: \"d/choices.csv\": it isn't UTF-8 text\n",
    }
  })
}

test "two ditto marks can't hide a child" with scenarios {
  folder = Folder {
    schools: "school,seats,groups\nOak,3,\n",
    choices: "child,rank,school,note\nann,1,Oak,by phone\nben,1,Oak,\"\ncy,1,Oak,\"\n",
  }

  in_folder(folder, () => {
    expect_all_to_refuse("choices.csv:3: a cell has a line break, so a quote may be stray")
  })
}

test "two ditto marks can't hide a guarantee" with scenarios {
  folder = Folder {
    schools: "school,seats,groups\nOak,3,\n",
    choices: "child,rank,school\nann,1,Oak\nben,1,Oak\ncy,1,Oak\ndee,1,Oak\n",
    priorities: "school,child,group,note\r\nOak,ben,sibling,checked\r\n"
      + "Oak,cy,sibling,\"\r\nOak,ann,sibling,\"\r\n",
  }

  in_folder(folder, () => {
    expect_all_to_refuse("priorities.csv:3: a cell has a line break, so a quote may be stray")
  })
}

test "a byte order mark, and any note on one line, are accepted" with scenarios {
  folder = Folder {
    schools: "\u{feff}school,seats,groups\nOak,2,\n",
    choices: "\u{feff}child,rank,school,note\r\nann,1,Oak,\"by phone, said \"\"urgent\"\"\"\r\n"
      + "ben,1,Oak,pasted\u{200b}\r\ncy,1,Oak,\"\"\"\"\r\n",
  }

  in_folder(folder, () => {
    expect run_command("match d --seed spring") == CommandResult {
      stdout: "child,school,choice,group,lottery\nann,,,,3\nben,Oak,1,,1\ncy,Oak,1,,2\n",
      stderr: "Placed 2 of 3 children.\n",
    }
  })
}

test "empty rows, stray spaces and columns in another order are accepted" with scenarios {
  folder = Folder {
    schools: "school,seats,groups\nOak,1,\nElm,2,staff; near\n",
    choices: ",,,\r\nSchool,note, CHILD ,Rank\r\nElm,,dee,1\r\n Elm ,by phone,cy,1\r\n,,,\r\n"
      + "Elm,,\"ben\",1\r\nOak,,ann,1",
    priorities: "school,child,group\nOak,ann,sibling\nOak,ben,sibling\nElm,ben,near\n"
      + "Elm,dee,near\nElm,dee,staff\nElm,cy,near\n",
  }

  in_folder(folder, () => {
    expect run_command("match d --seed spring") == CommandResult {
      stdout: """
        child,school,choice,group,lottery
        ann,Oak,1,sibling,4
        ben,Elm,1,near,1
        cy,,,,2
        dee,Elm,1,staff,3

        """,
      stderr: "Placed 3 of 4 children.\nNote: Oak has 2 sibling guarantees for 1 seat, "
        + "and relies on children getting a school that they prefer.\n",
    }
  })
}

test "a zero-width space can't give a child a second ticket" with scenarios {
  in_folder(Folder("Oak,2,\n", "ann,1,Oak\nann\u{200b},1,Oak\n"), () => {
    expect_all_to_refuse("choices.csv:3: the id has an invisible character, U+200B")
  })
}

// Siblings

test "a family has to rank two siblings' schools, whatever their names and seats" with scenarios {
  (other, seats) = (each("Elm", "Yew"), each(0, 1))
  priorities = "Oak,ann,sibling\n{other},ann,sibling\n"
  folder = Folder("Ash,{seats},\n{other},{seats},\nOak,1,\n", "ann,1,Ash\n", priorities)
  in_folder(folder, () => {
    names = if other == "Elm" { `"Elm", "Oak"` } else { `"Oak", "Yew"` }
    expect_all_to_refuse(
      "priorities.csv:3: \"ann\" has siblings at the unranked schools {names}: "
        + "the family has to rank them"
    )
  })
}

test "one unranked sibling's school is added, even if its row is repeated" with scenarios {
  priorities = "Elm,ann,sibling\nOak,ann,sibling\nElm,ben,sibling\nElm,ben,sibling\n"
  folder = Folder("Ash,0,\nElm,1,\nOak,1,\n", "ann,1,Ash\nann,2,Oak\nben,1,Oak\n", priorities)
  in_folder(folder, () => {
    matched = run_command("match d --seed spring")
    expect matched.exit_code == 0
    expect matched.stdout
      == "child,school,choice,group,lottery\nann,Oak,2,sibling,2\nben,Elm,unranked,sibling,1\n"
  })
}

// The example, with gus in a group of Maple's own and not among its siblings.
fn gus_in(group: Str) -> Folder {
  Folder {
    ..example,
    schools: example.schools.replace("Maple,2,", "Maple,2,staff; {group}"),
    priorities: example.priorities.replace("gus,sibling", "gus,{group}"),
  }
}

test "a school's own group for siblings can't leave one without a seat" with scenarios {
  group = each("sibling enrolled", "Has Siblings enrolled")
  in_folder(gus_in(group), () => {
    expect_all_to_refuse(
      "schools.csv:3: leave out or rename \"{group}\": the guarantee's group is \"sibling\", "
        + "which every school has, and any other needs a name without that word"
    )
  })
}

test "a group called brothers is accepted, and guarantees nothing" with scenarios {
  in_folder(gus_in("brothers"), () => {
    expect run_command("match d --seed spring").stdout.lines().last() == "gus,,,,7"
  })
}

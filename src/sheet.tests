import random

const stray_quote: Str = "a cell has a line break, so a quote may be stray"

// Returns the rows that were read, or else the problems.
fn read(text: Str) -> List<Text> {
  var rows = List<Text>()
  for_each_row("f.csv", text, ["a", "b"], (line, cells) => {
    if cells[0] == "bad" { fail BadRow("refused") }
    rows.push("{line} {cells[0]}|{cells[1]}")
  }) catch e {
    return e.problems.map(problem => "{problem.line}: {problem.message}")
  }

  rows
}

test "columns are found by name, as a spreadsheet saves them" {
  expect read("\u{feff}note, B ,A\r\n\"x y\",2, 1\u{a0}\r\n,,\r\n\r\n,\"4,5\",3\r\n")
    == ["2 1|2", "5 3|4,5"]
}

test "an empty row is skipped, whatever its length and wherever it stands" {
  empty = each("", " ", "\t", ",", " , ,", "\"\"")
  expect read("a,b\n1,2\n{empty}\n3,4\n{empty}") == ["2 1|2", "4 3|4"]
  expect read("{empty}\na,b\n1,2\n") == ["3 1|2"]
}

test "every missing column is reported" {
  expect read("a,c\n1,2\n") == [`1: the column "b" is missing`]
  expect read("\n,,\na,c\n1,2\n") == [`3: the column "b" is missing`]
  expect read("") == [`1: the column "a" is missing`, `1: the column "b" is missing`]
}

test "every bad row is reported, up to one that isn't CSV" {
  expect read("a,b\nbad,1\n1,2\n\"x\ny\",3\n1,\"2\n")
    == ["2: refused", "4: {stray_quote}", "6: a quote isn't closed"]
}

test "several columns may have no name" { expect read("a,,b, \n1,x,2,y\n") == ["2 1|2"] }

test "it isn't guessed which column or cell was meant" {
  expect read("a,b,A\n1,2,3\n") == ["1: two columns have the same name"]
  expect read(each("a,b\n1\n", "a,b\n1,2,3\n"))
    == ["2: a row has a different number of cells than the header"]
}

test "nothing that could forge a line or move the cursor is let in" {
  char = each("\t", "\u{1b}", "\u{85}", "\u{2028}", "\u{202e}")
  expect read("a,b\n1,\"x{char}y\"\n") == ["2: a cell has a control character"]
  expect read("a,b\n1,\"x\ry\"\n") == ["2: {stray_quote}"]
  expect read("a,b,note\n1,2,x\ry\n") == ["2: a CR isn't followed by an LF"]
}

// The text of a file, and the line on which each of its rows starts.
data Saved { text: Text, lines: List<Int> }

fn pick(edit rng: random.Rng, options: [Text]) -> Text { options[rng.below(options.size)] }

fn saved_cell(edit rng: random.Rng, cell: Str) -> Text {
  spaces: List<Text> = ["", "", " ", "\t", "\u{a0} "]
  padded = pick(edit rng, spaces) + cell + pick(edit rng, spaces)
  needs_quotes = cell.has(',') or cell.has('"') or cell.has('\n')
  if needs_quotes or rng.chance(0.3) { "\"{padded.replace("\"", "\"\"")}\"" } else { padded }
}

// Writes a header and its rows in any of the ways that README.md and NOTES.md allow.
fn save(edit rng: random.Rng, rows: [List<Text>]) -> Saved {
  order = rng.sample([0, 1, 2], 3)
  ending = pick(edit rng, ["\n", "\r\n"])
  var text = pick(edit rng, ["", "\u{feff}"]), lines = List<Int>()
  for at, row in rows {
    while rng.chance(0.3) {
      text.add(List.filled_by(rng.below(6), _ => saved_cell(edit rng, "")).join(",") + ending)
    }

    lines.push(1 + text.count("\n"))
    cells = row + [if at == 0 { "note" } else { pick(edit rng, ["", "x", "x,y \"z\""]) }]
    text.add(order.map(column => saved_cell(edit rng, cells[column])).join(",") + ending)
  }

  text.add(pick(edit rng, ["", " ", ","]))
  Saved { text, lines }
}

// Returns a header and up to five rows, none of which is empty.
fn some_rows(edit rng: random.Rng) -> List<List<Text>> {
  cells: List<Text> = ["1", "a", "b", "Zo\u{eb} B", "x,y", "\"", ",", "#1", "'", ";"]
  var rows: List<List<Text>> = [[pick(edit rng, ["a", "A"]), pick(edit rng, ["b", "B"])]]
  for _ in 0..rng.below(6) {
    rows.push(rng.sample([pick(edit rng, cells), pick(edit rng, cells + [""])], 2))
  }

  rows
}

test "every row is read as it was written, however the file is laid out" (layout: u32) {
  var rng = random.new(layout)
  rows = some_rows(edit rng)
  saved = save(edit rng, rows)
  expect read(saved.text)
    == List.filled_by(rows.size - 1, at => "{saved.lines[at + 1]} {rows[at + 1].join("|")}")
}

type Mistake = missing_column | repeated_column | refused_row | control_character | line_break

test "a mistake is given with its own line, however the file is laid out" (layout: u32) {
  var rng = random.new(layout)
  var rows = some_rows(edit rng) + [["1", "2"]]
  mistake = each(Mistake.all)
  at = if mistake is :missing_column | :repeated_column { 0 } else { rng.between(1, rows.size - 1) }
  rows[at][0] = match mistake {
    :missing_column => "c"
    :repeated_column => "b"
    :refused_row => "bad"
    :control_character => "x\ty"
    :line_break => "x\ny"
  }

  saved = save(edit rng, rows)
  [problem] = read(saved.text) else panic("one mistake is one problem")
  expect problem.starts_with("{saved.lines[at]}: ")
}

fn is_accepted(answer: [Text]) -> Bool { answer.all(each => each.has('|')) }

// Every text of up to six pieces is tried.
test "each line is read just as it would be alone, or else the file is refused" {
  pieces: List<Text> = ["", "1,2,", ",", "\"", "\n", "\r\n"]
  for number in 0..6.pow(6) {
    body = List.filled_by(6, at => pieces[number / 6.pow(at) % 6]).join("")
    var alone = List<Text>()
    for at, line in body.lines() { alone.append(read("a,b,note" + "\n".repeat(at + 1) + line)) }

    together = read("a,b,note\n{body}")
    if is_accepted(alone) { expect together == alone } else { expect not is_accepted(together) }
  }
}

test "a line break in any cell is refused, at the line where its row begins" {
  var rows: List<List<Text>> = [[""], ["a", "b", "note", ""], ["", ""], ["1", "2", "x", ""]]
  row = each(0..rows.size)
  edit cell = rows[row][each(0..rows[row].size)]
  at = each(0..cell.size + 1)
  cell = "\"{cell[..at]}{each("\n", "\r", "\r\n")}{cell[at..]}\""
  expect read(rows.map(cells => cells.join(",")).join("\n")) == ["{row + 1}: {stray_quote}"]
}

test "a stray quote is reported at its own row, whatever it does to the rows below" {
  later = each("3,4,\"x,y\"", "\"3\",4,", "3,\",", "3,4,\",\"", "3,4,\",x\"")
  expect read("a,b,note\n\n1,2,\"\n1,2,\n{later}\n") == ["3: {stray_quote}"]
}

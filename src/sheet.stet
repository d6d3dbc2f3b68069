// Reads one of the office's CSV files, and collects its mistakes so that they can be fixed in one
// go.
import csv
import unicode

pub data Problem { file: Text, line: Size, message: Text }
pub data BadInput { problems: List<Problem> }

// What a row's handler fails with, to have the row reported.
pub data BadRow { message: Text }

pub fn BadRow.new(message: Str) -> BadRow { BadRow { message } }

// For a row that gives an id which may only be listed once.
pub fn repeated_id(id: Str, first_line: Size) -> BadRow {
  BadRow("\"{id}\" is already on line {first_line}")
}

const stray_quote_message: Str = "a cell has a line break, so a quote may be stray"

// What to do about a column that wasn't asked for.
pub type OtherColumns = ignore | refuse(message: Text)

// Calls `handle` with each row's line number and its cells in the order of `columns`. Empty rows
// are ignored, and a cell in `id_column` can't have an invisible character. If anything is wrong,
// this fails after the last row that it can read.
pub fn for_each_row(
  file: Str,
  text: Str,
  columns: [Str],
  handle: fn(Size, [Str]) fails BadRow,
  id_column: Str? = none,
  other_columns: OtherColumns = :ignore,
) {
  var reader = csv.reader(text, ','), problems = List<Problem>()
  {
    header = read_header(file, edit reader)
    positions = find_columns(file, reader.line, header, columns, other_columns)
    id_position = header.find_where(name => name == id_column)
    has_quotes = text.has('"')  // Without any, no cell needs to be searched for a line break.
    while next_row(edit reader) {
      if has_quotes and has_line_break(reader.row) {
        problems.push(Problem { file, line: reader.line, message: stray_quote_message })
        continue
      }

      if reader.row.size != header.size {
        fail csv.ParseError { line: reader.line, kind: :wrong_cell_count }
      }

      handle(reader.line, pick_cells(reader.row, positions, id_position)) catch e {
        problems.push(Problem { file, line: reader.line, message: e.message })
      }
    }
  } catch csv.ParseError(e) {
    // If a row goes wrong below its first line, it was an open quote that took it there.
    message: Text = if e.line > reader.line { stray_quote_message } else { "{e.kind.message()}" }
    problems.push(Problem { file, line: reader.line, message })
  }

  if not problems.is_empty() { fail BadInput { problems } }
}

// CSV allows a line break between quotes, but then two stray ones would hide the rows between them.
fn has_line_break(row: [Text]) -> Bool {
  row.any(cell => cell.bytes.any(byte => byte is '\n' | '\r'))
}

// Moves on to the next row that isn't empty, and returns false if there is none.
fn next_row(edit reader: csv.Reader) -> Bool {
  while reader.next() {
    if reader.row.any(cell => not unicode.trim(cell).is_empty()) or has_line_break(reader.row) {
      return true
    }
  }

  false
}

// csv.named_reader would take an empty row for the header, and refuse one of another length.
fn read_header(file: Str, edit reader: csv.Reader) -> List<Text> {
  if not next_row(edit reader) { return [] }
  if has_line_break(reader.row) {
    fail BadInput { problems: [Problem { file, line: reader.line, message: stray_quote_message }] }
  }

  reader.row.map(name => unicode.trim(name).lower_ascii())
}

fn find_columns(
  file: Str,
  line: Size,
  header: [Text],
  columns: [Str],
  other_columns: OtherColumns,
) -> List<Size> {
  claim if succeeds {
    result.size == columns.size and every at, column in columns { header.get(result[at]) == column }
  }

  var positions = List<Size>(), problems = List<Problem>()
  given = header.filter(name => not name.is_empty())
  if other_columns is :refuse(message) and header.any(name => not columns.has(name)) {
    problems.push(Problem { file, line, message })
  } else if Set.of(given).size < given.size {
    fail csv.ParseError { line, kind: :duplicate_column }
  }

  for column in columns {
    match header.find_where(name => name == column) {
      some(position) => positions.push(position)
      none => problems.push(Problem { file, line, message: "the column \"{column}\" is missing" })
    }
  }

  if not problems.is_empty() { fail BadInput { problems } }
  positions
}

// Reads a number that is written in digits alone, with no sign.
pub fn parse_count(cell: Str) -> Size? { Size.of(try cell.parse_digits(10)) }

// Reads a number that counts from 1, as a rank or a lottery number does.
pub fn parse_ordinal(cell: Str) -> Size? {
  number = try parse_count(cell)
  if number > 0 { number } else { none }
}

// A line break, an escape or a direction mark could forge a line of a report or a letter. This also
// rules out the characters that stand for an argument's bytes when they aren't UTF-8.
pub fn is_printable(text: Str) -> Bool {
  for char in text.chars {
    if char.is_unsafe_to_print() { return false }
  }

  true
}

pub fn first_invisible(text: Str) -> Char? {
  if text.is_ascii() { return none }  // Most ids are, and this is much quicker.
  for char in text.chars {
    if unicode.is_default_ignorable(char) { return char }
  }

  none
}

fn pick_cells(row: [Text], positions: [Size], id_position: Size?) -> List<Str> {
  claim if succeeds { result.size == positions.size }

  var cells = List<Str>()
  for position in positions {
    cell = unicode.trim(row[position])

    // This comes first, because a direction mark is a control character too.
    if position == id_position and first_invisible(cell) is some(char) {
      code = Int(char).hex(4).upper_ascii()
      fail BadRow("the id has an invisible character, U+{code}")
    }

    if not is_printable(cell) { fail BadRow("a cell has a control character") }
    cells.push(cell)
  }

  cells
}
